form { flex-basis: 100% }
.note { flex: 1 1 16rem }
.note input { width: 100% }
.alert { flex-basis: 100%; max-width: none; margin: 0 }
