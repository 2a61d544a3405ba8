.book { display: grid; grid-template-columns: 15rem minmax(0, 46rem); gap: 2.5rem 3.5rem; align-items: start; justify-content: center }
.about { --gap: 1.5rem }
.author { font: italic 1.25rem var(--font-heading) }
.blurb { font-size: 1.05rem; white-space: pre-line }

@media (width < 48rem) {
  .book { grid-template-columns: minmax(0, 1fr); gap: 1.5rem }
  .jacket { width: 9rem }
}
