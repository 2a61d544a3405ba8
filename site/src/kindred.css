.who { display: flex; gap: .9rem; align-items: center }
.who h3 { font-size: 1.2rem }
.who p { margin: .15rem 0 0; font-size: .88rem }
.favorites { display: grid; grid-template-columns: repeat(5, 1fr); gap: .5rem; padding: 0; list-style: none }
.favorites a { text-decoration: none }

.ring { display: inline-grid; flex: none; place-items: center; width: 3.5rem; height: 3.5rem; color: var(--primary-text); font-size: .92rem; font-weight: 700 }
.ring > * { grid-area: 1 / 1 }
.ring svg { width: 100%; height: 100%; rotate: -90deg; fill: none; stroke: var(--accent); stroke-width: 3 }
.arc { stroke: currentColor; stroke-linecap: round }
