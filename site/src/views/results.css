.results { --background: var(--paper); display: grid; grid-template-columns: minmax(0, 1fr); gap: 1rem; padding: clamp(0.75rem, 2vw, 1.5rem) }
h2 { font-size: 1.6rem }
.dish { display: inline-flex; align-items: center; gap: 0.6rem; vertical-align: middle }
.stats { grid-template-columns: repeat(3, minmax(0, 1fr)) }
