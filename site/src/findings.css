.findings { display: grid; grid-template-columns: repeat(auto-fill, minmax(min(17rem, 100%), 1fr)); gap: .75rem; padding: 0 }
.finding { display: grid; grid-template-rows: auto auto 1fr; justify-items: start; gap: .5rem; margin: 0; padding: 1rem }
.reasons { --gap: .5rem; align-self: start }
.finding p { margin: 0; font-size: .93em }
.finding > :global(.line-text) { font-weight: 600 }
