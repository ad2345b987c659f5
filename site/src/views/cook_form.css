.cook-form { width: 52rem; padding-bottom: 0 }
form { max-width: none }
h2 { font-size: 1.5rem }

.halves { display: grid; gap: 1rem 2rem; align-items: start }
@media (min-width: 44rem) { .halves { grid-template-columns: minmax(0, 2fr) minmax(0, 3fr) } }

#ingredients { min-height: 7.5rem }

.pictures { display: flex; flex-wrap: wrap; gap: 2px }
.pictures input { position: absolute; inset: 0; width: 100%; height: 100%; margin: 0; opacity: 0; cursor: pointer }

.pictures label {
  position: relative;
  display: flex;
  align-items: center;
  justify-content: center;
  padding: 0;
  width: 2rem;
  height: 2.2rem;
  font-size: 1.25rem;
  border-radius: 8px;

  &:has(:checked) { background: var(--frost); box-shadow: inset 0 0 0 2px var(--primary) }
  &:has(:focus-visible) { outline: 2px solid var(--ring) }
}

/* The buttons and any problem stay in view while a long recipe scrolls. */
.foot { position: sticky; bottom: 0; display: grid; gap: 0.75rem; padding-block: 0.75rem 1.25rem; background: var(--popover) }
footer { display: flex; justify-content: end; gap: 0.5rem }
