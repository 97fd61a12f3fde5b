form { flex-basis: 100%; align-items: start }
.note { display: grid; flex: 1 1 16rem; gap: .5rem }
.note input { width: 100% }
.alert { flex-basis: 100%; max-width: none; margin: 0 }
.blocked { background: var(--card) }
