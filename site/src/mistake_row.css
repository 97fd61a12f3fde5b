.mistake { align-items: start }
.words { gap: .3rem }
.description { font-weight: 500; white-space: pre-line }
.linked a, small a { color: inherit }
