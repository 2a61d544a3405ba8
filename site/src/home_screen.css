.home { display: grid; grid-template-columns: minmax(0, 1fr) 20rem; gap: 2rem; align-items: start }
aside { grid-area: 1 / 2 }
.books { display: grid; grid-template-columns: minmax(0, 1fr); gap: 2.5rem }
.by-authors p { overflow-wrap: anywhere }
.offers { display: grid; gap: 1.25rem; padding: 0; list-style: none }

@media (width < 60rem) {
  .home { grid-template-columns: minmax(0, 1fr); gap: 1.25rem }
  aside { grid-area: auto }
}
