.month { display: flex; flex-direction: column; gap: 0.5rem; padding: 1.1rem 1.1rem 0.6rem }
h2 { font-size: 1.3rem }
.dishes { flex: 1; margin: 0; color: var(--muted-foreground); font-size: 0.875rem }
footer { display: flex; align-items: center; justify-content: space-between; padding-top: 0.5rem; border-top: 1px dashed var(--border); font-size: 0.875rem }
