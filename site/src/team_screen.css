.columns { --column-width: 19rem }
.list > li { align-items: center; gap: .75rem }
