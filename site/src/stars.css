.stars { color: var(--gold); font-size: 1.05em; letter-spacing: .04em; white-space: nowrap }
.unlit { color: var(--input) }

.picker { display: flex; flex-flow: row wrap; align-items: center; gap: 0; padding: 0; border: 0 }
.picker label { position: relative; display: block; padding-inline: .1em; border-radius: var(--radius); color: var(--input); font-size: 2.1rem; line-height: 1.25; cursor: pointer }
.picker label.lit, .picker label:hover, .picker label:has(~ label:hover) { color: var(--gold) }
.picker label:has(:focus-visible) { outline: 2px solid var(--ring) }
.meaning { margin-inline-start: .75rem }
