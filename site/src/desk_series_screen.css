.series-cards { display: grid; grid-template-columns: repeat(auto-fill, minmax(min(22rem, 100%), 1fr)); gap: 1.25rem; align-items: start }
.heading { --gap: .25rem; flex-wrap: nowrap }
.heading h2, .entry { flex: 1; min-width: 0 }
.grow { flex: 1 1 8rem }
.grow :global(input) { width: 100% }
