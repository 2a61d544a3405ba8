.heading { --gap: 1rem; flex-wrap: nowrap; margin-bottom: 1.5rem }
.cell { display: inline-flex; flex-wrap: wrap; gap: .25rem .5rem; align-items: center }
