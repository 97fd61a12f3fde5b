.serious-box { gap: .1rem .6rem }
