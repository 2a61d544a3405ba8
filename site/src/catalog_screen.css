.filters { display: flex; flex-wrap: wrap; gap: .5rem; align-items: center }
.filters > input { flex: 3 1 16rem; width: auto }
.filters select { flex: 1 1 8rem; width: auto }

.wall { display: grid; grid-template-columns: repeat(auto-fill, minmax(9.5rem, 1fr)); gap: 2.25rem 2rem; margin-top: 2rem; padding: 0; list-style: none }
.wall li { display: grid; align-content: start; gap: .15rem; min-width: 0; font-size: .9rem }
.wall li > * { margin: 0 }
.wall a { color: inherit; text-decoration: none }
.wall a:hover h3 { text-decoration: underline }
.wall h3 { margin-top: .75rem; font-size: 1.1rem; line-height: 1.2 }
.figures { --gap: .4rem; padding-top: .2rem }
.star { color: var(--gold) }
