.line { display: flex; flex: 1; align-items: center; gap: .5rem; min-width: 0; min-height: 2.25rem }
.about { display: flex; flex: 1; flex-wrap: wrap; align-items: center; gap: .4rem .9rem; min-width: 0 }
.words { flex-basis: 16rem }
.add { margin-top: .75rem }
.add:has(.primary) { justify-content: center; margin-top: 0 }

@media (max-width: 40rem) {
  .about > :global(.verdict) { order: 1 }
}
