.welcome { display: grid; grid-template-columns: repeat(auto-fit, minmax(min(24rem, 100%), 1fr)); min-height: 100dvh }
.pitch { display: grid; align-content: center; gap: 1.5rem; padding: clamp(1.5rem, 6vw, 5rem); background: #1b3158; color: #e9eefa }
.wordmark { font-size: 1.15rem; font-weight: 600; color: #f5c26b }
.headline { font: 600 clamp(1.6rem, 3.6vw, 3rem) / 1.12 var(--font-heading); max-width: 30rem }
ul { display: grid; gap: .75rem; margin: 0; padding: 0; font-size: 1rem }
li { display: flex; align-items: center; gap: .75rem }
.entry { display: grid; align-content: center; padding: 1.5rem }
