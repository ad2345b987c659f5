.stage { display: grid; gap: 1rem 2.5rem; padding: clamp(0.75rem, 2vw, 1.5rem) }
@media (min-width: 54rem) { .stage { grid-template-columns: minmax(0, 7fr) minmax(0, 5fr) } }

.story { display: flex; flex-direction: column; gap: 1rem }
.controls { display: flex; align-items: center; gap: 0.5rem }
.play { min-width: 6.5rem }
.step { margin-inline-start: auto }
progress { width: 100% }

.caption { flex: 1 }
.caption h2 { margin-block: 0.5rem; font-size: 1.6rem; line-height: 1.15 }
.caption ul { padding: 0; list-style: none }
.caption li { margin: 0; padding-block: 0.5rem; border-top: 1px dashed var(--border) }

.unfinished { max-width: none }
@media print { .unfinished { display: none } }

.circles { display: grid; gap: 0.4rem; margin: 0; padding: 0; list-style: none }
.circles li { margin: 0 }
.circles button { display: flex; justify-content: start; text-align: start; align-items: center; gap: 0.6rem; width: 100%; padding: 0.55rem 0.8rem; border-radius: var(--radius); background: var(--frost) }
.circles button:hover { background: var(--accent) }
