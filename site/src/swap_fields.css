.choices { display: grid; gap: .4rem }
.choice { display: flex; align-items: start; gap: .6rem; padding: .55rem .7rem; border: 1px solid var(--border); border-radius: var(--radius) }
.choice:has(:checked) { border-color: var(--ring); background: var(--selected) }
.choice input { flex: none; margin-top: .2rem }
.choice .warning { color: var(--warning) }

/* A long list scrolls by itself, so that the buttons stay near. A phone has no room for that. */
@media (min-width: 40rem) {
  .choices { max-height: 45vh; overflow-y: auto }
}
