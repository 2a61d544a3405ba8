ul { display: grid; gap: 1.5rem; margin-top: 1rem; padding: 0; list-style: none }
.tally { display: flex; flex-wrap: wrap; gap: 1rem 2.5rem; align-items: center }
.average { display: grid }
.average strong { font: 700 3.25rem/1 var(--font-heading) }
dl { display: grid; flex: 1 1 12rem; gap: .1rem; max-width: 22rem; font-size: .85rem }
dl div { display: flex; gap: .6rem; color: var(--muted-foreground); font-variant-numeric: tabular-nums }
dd { display: grid; flex: 1; grid-template-columns: 1fr 2rem; gap: .6rem; align-items: center; margin: 0 }
.track { height: .5rem; overflow: hidden; border-radius: .25rem; background: var(--accent) }
.track span { display: block; height: 100%; background: var(--gold) }
