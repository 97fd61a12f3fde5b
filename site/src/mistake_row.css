.mistake { flex-wrap: wrap; align-items: start; padding-block: .9rem }
.words { flex-basis: 14rem; gap: .3rem }
.description { font-weight: 600; white-space: pre-line }
.linked a, small a { color: inherit }
