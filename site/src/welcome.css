.welcome { display: grid; grid-template-columns: repeat(auto-fit, minmax(min(20rem, 100%), 1fr)); gap: 3rem; align-items: center; align-content: center; max-width: 62rem; min-height: 100dvh; margin-inline: auto; padding: 2rem 1.25rem }
.mark { width: 3rem; height: 3rem; color: var(--primary-text) }
h1 { font-size: clamp(2.25rem, 6vw, 3.5rem); line-height: 1.05 }
.lead { font: italic 1.35rem/1.4 var(--font-heading); color: var(--muted-foreground) }
ol { display: grid; gap: .5rem; padding-inline-start: 1.25rem }
li::marker { color: var(--primary-text); font-weight: 600 }
