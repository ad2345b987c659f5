@import "stet/look";

@palette { color: #0f6a7a; gray: cool }

:root {
  --radius: 12px;
  --font-size: 16px;
  --font-heading: "Iowan Old Style", "Palatino Linotype", Palatino, Georgia, "Liberation Serif", serif;
  --frost: light-dark(#eaf4f6, #0f1c21);
  --paper: light-dark(#fff, #192a31);
  --border: light-dark(#d5e1e5, #31464e);
  --tape: light-dark(#f8ecc9, #4a4128);
  --love: light-dark(#c93a52, #ff8fa0);
  --like: light-dark(#25784b, #7fd6a2);
  --no-thanks: light-dark(#5f6d75, #a3b2ba);
  --lift: 0 1px 2px rgb(10 50 60 / 0.08), 0 4px 14px rgb(10 50 60 / 0.06);
}

h1 { font-size: clamp(1.7rem, 1.2rem + 2vw, 2.3rem); line-height: 1.15 }
h2, h3 { margin: 0 }
h2 { font-family: var(--font-heading) }
h1, h2, h3, hgroup, li, dd { overflow-wrap: anywhere }

/* The look pulls a question's text up into its title's margin, and headings have none here. */
dialog.confirm h2 + p { margin-top: 0.75rem }

/* The look's plain buttons are too close to the color of the frost. */
:is(button, .button):not(.primary, .ghost, .link, .plain, .danger, .chip *, [role], li *, th *) {
  background: var(--paper);
  box-shadow: inset 0 0 0 1px light-dark(#b9ccd1, #3d525a);

  &:hover:not(:disabled) { background: var(--accent) }
}

/* Each cook has a color, which follows from the --hue that's set on an element with this class. */
.tinted {
  --tint: light-dark(oklch(0.6 0.14 var(--hue)), oklch(0.72 0.13 var(--hue)));
  --tint-soft: light-dark(oklch(0.95 0.035 var(--hue)), oklch(0.33 0.045 var(--hue)));
  --tint-text: light-dark(oklch(0.42 0.11 var(--hue)), oklch(0.86 0.08 var(--hue)));
}

.paper {
  background: var(--paper);
  border-radius: calc(var(--radius) + 4px);
  box-shadow: var(--lift);
}

.tiles {
  display: grid;
  grid-template-columns: repeat(auto-fill, minmax(min(100%, 16rem), 1fr));
  gap: 1rem;
  padding: 0;
  list-style: none;
}

.tiles > li { margin: 0 }

@media screen {
  body, .shell { background: var(--frost) }
  .shell > header { background: var(--paper) }
}

@page { margin: 12mm }

@media print {
  .shell > header, main.flow .screen-only { display: none }
  main.flow { padding: 0 }
}
