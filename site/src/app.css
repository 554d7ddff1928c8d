main { display: grid; gap: 1.1rem; max-width: 92rem; margin-inline: auto; padding: 1.25rem clamp(0.9rem, 2.5vw, 2rem) 3rem }
h1 { font-size: clamp(1.6rem, 4vw, 2.1rem); font-weight: 500 }
.workspace { display: grid; grid-template-columns: 22rem minmax(0, 1fr); gap: 1.5rem; align-items: start }
