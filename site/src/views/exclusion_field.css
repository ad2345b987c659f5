.field { display: grid; gap: 0.4rem }
small { color: var(--muted-foreground) }
b { color: var(--foreground); overflow-wrap: anywhere }
details, summary { margin: 0; padding-block: 0; border: 0; font-weight: inherit }
