.review { font: 1.1rem/1.45 var(--font-heading); white-space: pre-line; overflow-wrap: anywhere }
