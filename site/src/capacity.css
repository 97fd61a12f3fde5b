.slots { display: flex; gap: 2px }
.slot { width: 5px; height: 1rem; border-radius: 2px; background: var(--accent) }
.slot.taken { background: var(--ring) }
