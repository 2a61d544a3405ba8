.marked { display: grid; grid-template-columns: 4.5rem minmax(0, 1fr); gap: 1rem; align-items: center }
h3 { font-size: 1.15rem; line-height: 1.2 }
.row { --gap: .25rem; margin-top: .6rem }
