.strip { display: inline-flex; flex: none; gap: 3px; vertical-align: middle }
.square { display: grid; place-items: center; width: var(--square, 1rem); height: var(--square, 1rem); border: 1px dashed var(--border); border-radius: 22% }
.square :global(svg) { width: 72%; height: 72%; stroke-width: 3 }
.square.fine { border: 0; background: color-mix(in srgb, var(--input) 35%, transparent) }
.square.caught { border: 0; background: var(--catch); color: var(--on-catch) }
.square.missed { border: 0; background: var(--destructive-fill); color: var(--destructive-foreground) }
.square.ringed { border: 0; outline: 2px solid var(--foreground); outline-offset: -1px }

.legend { max-width: none; gap: .35rem 1.1rem; font-size: .85em }
.legend > span { display: flex; align-items: center; gap: .4rem }
