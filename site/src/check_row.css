.check { counter-increment: check; display: flex; flex-wrap: wrap; align-items: center; gap: .6rem .85rem; padding: .75rem 1rem; border: 1px solid var(--border); border-radius: var(--radius); background: var(--card) }
.words { flex-basis: 15rem }
.answer { justify-content: end; margin-inline-start: auto }
.signed { color: var(--muted-foreground) }
.undo { width: 2.25rem }

.bullet { display: grid; flex: none; place-items: center; width: 2rem; height: 2rem; border: 1.5px solid var(--input); border-radius: 50%; color: var(--muted-foreground) }
.check:not(.fine, .caught) .bullet::before { content: counter(check) }
.fine .bullet, [aria-pressed=true] { border-color: var(--success-mark); background: var(--success-soft); color: var(--success) }

.caught { border-color: var(--warning-mark); background: var(--warning-soft) }
.caught .bullet { border: 0; background: var(--catch); color: var(--on-catch) }
.caught .signed, q { color: var(--warning) }
q { font-style: italic }

.missed { border-color: var(--destructive) }

/* With less room, a name beside the buttons would make them jump as each line is ticked. */
@media (max-width: 68rem) {
  .answer:has([aria-pressed]) .signed { display: none }
}

@media (max-width: 40rem) {
  .words { flex-basis: 10rem }
  .answer:has(.undo) { flex-basis: 100%; flex-wrap: nowrap }
  .answer > button { flex: auto; min-height: 2.6rem }
}
