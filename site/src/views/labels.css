.date { display: flex; align-items: center; gap: 0.5rem; white-space: nowrap }

.sheet { display: grid; grid-template-columns: repeat(auto-fill, minmax(min(100%, 22rem), 1fr)); gap: 1rem }

.slip { display: grid; grid-template: 1fr auto / minmax(0, 1fr); gap: 0.4rem }

.label {
  display: flex;
  flex-direction: column;
  gap: 0.9em;
  padding: 1.2em;
  border: 1.5px dashed var(--tint);
  border-radius: 1em;
  background: var(--paper);
  overflow-wrap: anywhere;
}

.label > header { display: grid; grid-template-columns: minmax(0, 1fr) auto; align-items: center; gap: 0.75em }
.label > *, .label p { margin: 0 }
h2 { font-size: 1.5em; line-height: 1.1; margin-block: 0.4em 0.1em }
.maker { color: var(--muted-foreground); font-size: 0.9em }

/* The taker's name is on a strip of masking tape. */
.taker {
  width: fit-content;
  padding: 0.15em 0.9em;
  background: var(--tape);
  font: italic 700 1.2em var(--font-heading);
  rotate: -1.5deg;
  clip-path: polygon(0 0, 100% 0, 98% 25%, 100% 50%, 98% 75%, 100% 100%, 0 100%, 2% 75%, 0 50%, 2% 25%);
  print-color-adjust: exact;
}

.recipe { flex: 1; display: grid; grid-template-columns: 1fr 1fr; gap: 1em; font-size: 0.85em; line-height: 1.4 }
h3 { margin-bottom: 0.25em; color: var(--tint-text); font-size: 0.85em; letter-spacing: 0.06em; text-transform: uppercase }
p + h3 { margin-top: 0.9em }
ul { margin: 0; padding-inline-start: 1.1em }
li { margin: 0 }
.method { white-space: pre-line }

.label > footer {
  display: flex;
  flex-wrap: wrap;
  justify-content: space-between;
  gap: 0 1em;
  padding-top: 0.7em;
  border-top: 1px solid var(--border);
  font-size: 0.75em;
}

footer span { color: var(--muted-foreground) }

@media print {
  .sheet { grid-template-columns: 1fr 1fr; gap: 4mm; margin: 0; font-size: 10pt }
  .single { padding: 0 }
  .slip { gap: 0; break-inside: avoid }
}
