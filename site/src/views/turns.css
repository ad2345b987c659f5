.turn { display: flex; align-items: center; gap: 0.9rem; height: 100%; padding: 1.25rem; color: inherit; text-decoration: none }
.turn:hover, .turn.waiting { box-shadow: 0 0 0 2px var(--tint), var(--lift) }
.turn div { flex: 1 }
.turn h2 { font-size: 1.3rem }
.turn p { margin: 0; color: var(--muted-foreground) }
.face { width: 3rem; height: 3rem; font-size: 1.2rem; background: var(--tint-soft); color: var(--tint-text) }
.mark { width: 1.5rem; height: 1.5rem; color: var(--like) }
.waiting .mark { color: var(--tint-text) }
.advice { margin-top: 1.5rem }
