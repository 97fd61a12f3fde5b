.checks { counter-reset: check; display: grid; gap: .5rem; margin: 0 0 1rem; padding: 0; list-style: none }
.sign-off { justify-content: end; padding: .85rem 1rem; border: 1px solid var(--border); border-radius: var(--radius); background: var(--muted) }
.sign-off [role=status] { overflow-wrap: anywhere }

@media (min-width: 48rem) {
  .sign-off { position: sticky; bottom: .75rem }
}

@media print {
  .sign-off { display: none }
}
