.board { display: grid; gap: 0.75rem }
@media (min-width: 36rem) { .board { grid-template-columns: repeat(2, minmax(0, 1fr)) } }
@media (min-width: 62rem) { .board { grid-template-columns: repeat(4, minmax(0, 1fr)); min-height: 22rem } }

[data-verdict=unsorted] { --tone: var(--primary-text) }
[data-verdict=love] { --tone: var(--love) }
[data-verdict=like] { --tone: var(--like) }
[data-verdict=no_thanks] { --tone: var(--no-thanks) }

.column {
  position: relative;
  display: flex;
  flex-direction: column;
  gap: 0.6rem;
  padding: 0.75rem 0.6rem 0.6rem;
  border: 2px solid transparent;
  border-radius: 18px;
  background: color-mix(in srgb, var(--tone) 13%, var(--paper));
}

.column[data-verdict=unsorted] { background: none; border: 2px dashed color-mix(in srgb, var(--tone) 30%, transparent) }
.column h2 { display: flex; align-items: center; gap: 0.5rem; padding-inline: 0.4rem; font-size: 1.25rem; color: var(--tone) }
.count { margin-inline-start: auto; font: 600 0.9rem var(--font-sans) }

.hint { display: none; position: absolute; inset: 4.4rem 1rem auto; text-align: center; color: var(--muted-foreground); pointer-events: none }
.column:not(:has(:global(li))) .hint { display: block }

.dishes { flex: 1; min-height: 4.5rem; align-content: start }
.dishes > :global(li) { background: var(--paper); border: 0; box-shadow: var(--lift); padding: 0.6rem 0.6rem 0.6rem 0.2rem; gap: 0.1rem }

.card-face { flex: 1; min-width: 0; display: grid; gap: 0.35rem }
.title { display: flex; align-items: center; gap: 0.55rem }
.title > div { flex: 1; line-height: 1.2 }
h3 { font-size: 0.975rem; line-height: 1.2 }
small { color: var(--muted-foreground); font-size: 0.825rem }
.ingredients { margin: 0; color: var(--muted-foreground); font-size: 0.8rem; line-height: 1.35 }
.short { display: -webkit-box; -webkit-box-orient: vertical; -webkit-line-clamp: 3; overflow: hidden }
.more { justify-self: start; min-height: 1.5rem; font-size: 0.8rem }

.place {
  flex: none;
  align-self: start;
  min-width: 1.5rem;
  border-radius: 1rem;
  background: var(--tone);
  color: var(--paper);
  font: 700 0.8rem / 1.5rem var(--font-sans);
  text-align: center;
}

.quick { display: flex; gap: 0.3rem }
.quick button { flex: 1; min-height: 2rem; background: color-mix(in srgb, var(--tone) 11%, transparent) }
.quick button:hover { background: color-mix(in srgb, var(--tone) 24%, transparent) }
.quick :global(svg) { color: var(--tone) }

.hidden-dishes { margin-top: 1.5rem }
.hidden-dishes h2 { display: flex; align-items: center; gap: 0.5rem; font-size: 1.15rem }
.hidden-dishes ul { margin-top: 0.4rem; padding: 0; list-style: none; color: var(--muted-foreground) }
.hidden-dishes li { margin-block: 0.35rem }
.hidden-dishes b { color: var(--foreground) }

.taking { display: flex; align-items: start; gap: 1.25rem; max-width: 40rem; padding: 1.25rem; overflow-wrap: anywhere }
.taking p { margin: 0.25rem 0 0 }
