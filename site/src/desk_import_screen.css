.column-guide { display: grid; grid-template-columns: max-content minmax(0, 1fr); gap: .5rem 1.5rem }
.column-guide dt { font-weight: 600 }
.column-guide dd { margin: 0 }
