.reason { display: grid; gap: .6rem; overflow-wrap: anywhere }
.fan { font-weight: 600 }
.reason :global(.review) { font-style: italic }
.evidence { display: grid; gap: .25rem; padding: .7rem .9rem; border-radius: var(--radius); background: var(--muted); color: var(--muted-foreground); font-size: .9rem; list-style: none }
.evidence li { display: flex; gap: .5rem }
.evidence li > :global(svg) { flex: none; margin-top: .2em; color: var(--primary-text) }
.evidence a { color: var(--foreground) }
[role=img] { margin-inline-start: .35rem }
details { padding: 0; border: 0 }
summary { justify-content: start; min-height: 0; padding: 0; color: var(--muted-foreground); font-size: .9rem }
details[open] summary { margin-bottom: 1rem }
