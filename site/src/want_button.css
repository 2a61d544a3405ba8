button[aria-pressed=true] { background: var(--selected); color: var(--primary-text); box-shadow: inset 0 0 0 1px currentColor }
button[aria-pressed=true] :global(svg) { fill: currentColor }
