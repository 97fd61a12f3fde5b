.steps { --column-width: 15rem }
.steps h3 { display: flex; align-items: center; gap: .5rem; margin-bottom: .35rem; color: var(--primary-text) }
