.mistake { flex-wrap: nowrap; align-items: start; padding-block: .9rem }
.words { gap: .3rem }
.description { font-weight: 600; white-space: pre-line }
.linked a, small a { color: inherit }
