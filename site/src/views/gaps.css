.gap-question { width: 32rem; padding-bottom: 0; overflow-wrap: anywhere }
.gap-question > p { margin-top: 0.75rem }

.choice { display: grid; gap: 0.4rem; margin-top: 1rem; padding: 0.9rem 1rem; border: 1px solid var(--border); border-radius: var(--radius) }
.choice > * { margin: 0 }
.choice button { justify-self: end }
h3 { font-size: 1rem }

/* The focus starts here, and mustn't scroll a long question past who gets what. */
footer { position: sticky; bottom: 0; display: flex; justify-content: end; margin: 0; padding-block: 1rem 1.25rem; background: var(--popover) }
