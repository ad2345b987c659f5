.settling { max-width: none; padding: 0.25rem 1rem; list-style: none }
li { display: flex; flex-wrap: wrap; align-items: center; gap: 0.4rem 0.75rem; margin: 0; padding-block: 0.5rem }
li + li { border-top: 1px dashed var(--border) }
p { flex: 1 1 6rem; max-width: none; margin: 0 }

details { flex: 1; min-width: 0; margin: 0; padding: 0; border: 0 }
summary { margin: 0; padding-block: 0.25rem }
details ul { max-width: none; margin: 0.25rem 0 0; padding: 0; list-style: none }

@media print { .settling { display: none } }
