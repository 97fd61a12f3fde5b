.line { display: flex; flex: 1; align-items: center; gap: .75rem; min-width: 0; min-height: 2.25rem }
.add { margin-top: .75rem }
