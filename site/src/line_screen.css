.summary { --square: 1.6rem; gap: 1rem; margin-bottom: 2rem }
.summary .words { flex-basis: 18rem; gap: .4rem }
.essential { gap: 1rem; margin-bottom: 2rem }
.essential .words { flex-basis: 18rem }
small a { color: inherit }
