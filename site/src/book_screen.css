.book { display: grid; grid-template-columns: 15rem minmax(0, 46rem); gap: 2.5rem 3.5rem; align-items: start; justify-content: center }
.about { --gap: 1.5rem }
.about > :global(section) { margin-top: 1rem }
.author { font: italic 1.25rem var(--font-heading) }
.blurb { font-size: 1.05rem; white-space: pre-line }

.series { display: grid; grid-template-columns: repeat(auto-fill, 6rem); gap: 1.25rem; padding: 0; list-style: none }
.series a { display: grid; gap: .5rem; color: var(--muted-foreground); font-size: .85rem; line-height: 1.25; text-decoration: none; overflow-wrap: anywhere }
.series a:hover, .series a[aria-current] { color: var(--foreground) }
.series a[aria-current] { font-weight: 600 }

@media (width < 48rem) {
  .book { grid-template-columns: minmax(0, 1fr); gap: 1.5rem }
  .jacket { width: 9rem }
}
