.hero {
  display: grid;
  grid-template-columns: repeat(auto-fit, minmax(min(100%, 20rem), 1fr));
  gap: 2rem 3rem;
  align-items: center;
  padding-block: 1rem;
}

h1 { font-size: clamp(2.2rem, 1.2rem + 3.4vw, 3.7rem); line-height: 1.05; text-wrap: balance }
.lead { font-size: 1.2rem; max-width: 32rem }

svg { width: 100%; max-width: 25rem; justify-self: center }
.table { fill: var(--paper); filter: drop-shadow(0 3px 5px rgb(10 50 60 / 0.1)) }
.arrow { fill: none; stroke: var(--primary-text); stroke-width: 3; stroke-linecap: round; stroke-linejoin: round; opacity: 0.5 }
text { font-size: 56px; text-anchor: middle; fill: var(--primary-text); opacity: 0.25 }

@media (prefers-reduced-motion: no-preference) {
  .orbit { animation: pass-on 1.6s 0.8s ease-in-out both }
  .upright { animation: stay-upright 1.6s 0.8s ease-in-out both }
}

@keyframes pass-on { to { rotate: -72deg } }
@keyframes stay-upright { to { rotate: 72deg } }

.how { counter-reset: step }
.how li { padding: 1.25rem; counter-increment: step }
.how h2 { font-size: 1.2rem; margin-bottom: 0.35rem }
.how h2::before { content: counter(step) ". "; color: var(--primary-text) }
.how p { color: var(--muted-foreground) }
