.progress { display: grid; gap: .35rem }
:global(.row) > .progress { flex: 1 1 18rem }
progress, input { width: 100% }

.start { gap: .6rem; max-width: none; padding: 1.1rem 1.25rem; border-radius: var(--radius); background: var(--selected) }
.start label { font: 600 1.15rem var(--font-heading) }
.start .row { align-items: start }
.start .row > div { flex: 1 1 18rem }
.start input { background: var(--card) }
.tile { --gap: .6rem; padding: 1rem }
