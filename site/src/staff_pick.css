.pick { display: grid; gap: .4rem; margin: 0; padding: .9rem 1.1rem; border-top: 3px solid var(--gold); border-radius: 2px 2px var(--radius) var(--radius); background: var(--manila) }
blockquote { margin: 0; padding: 0; border: 0; color: var(--foreground); font: italic 1.1rem/1.4 var(--font-heading); white-space: pre-line; overflow-wrap: anywhere }
figcaption { color: var(--muted-foreground); font-size: .85rem }
