@import "stet/look";

/* Bottle green and warm paper. The build works out the other colors from these. */
@palette { color: #1f5c4a; gray: warm }

:root {
  --font-heading: "Iowan Old Style", "Palatino Linotype", Palatino, Georgia, "Liberation Serif", serif;
  --font-size: 15px;
  --gold: light-dark(#b9770e, #e8b04b);
  --manila: light-dark(#f9efd4, #332a17);
  --background: light-dark(#fcfaf5, #171513);
}

h1, h2, h3 { font-family: var(--font-heading); overflow-wrap: anywhere }
h1 { font-size: 2.1rem; letter-spacing: -.01em }
h2 { font-size: 1.45rem }
.brand { font: 700 1.35rem var(--font-heading); color: var(--primary-text) }
.eyebrow { color: var(--primary-text); font-size: .78rem; font-weight: 600; letter-spacing: .08em; text-decoration: none; text-transform: uppercase }
.cards { display: grid; grid-template-columns: repeat(auto-fill, minmax(min(19rem, 100%), 1fr)); gap: 1.25rem; padding: 0; list-style: none }
a.quiet { color: inherit; text-decoration: none }
a.quiet:hover { text-decoration: underline }
main > hgroup { margin-bottom: 1.5rem }
.error-page { padding: 4rem 1.25rem; text-align: center }
.account-link { display: flex; text-decoration: none }
.short-form { max-width: 30rem }

/* This note ends in someone else's text (catalogs/en.json), which mustn't reorder its buttons. */
.field-error:has(> button) > :first-child { display: block }

.subnav { display: flex; gap: .25rem }
.subnav a { padding: .4rem .9rem; border-radius: 1rem; color: var(--muted-foreground); font-weight: 500; text-decoration: none }
.subnav a:hover { background: var(--secondary) }
.subnav a[aria-current] { background: var(--selected); color: var(--primary-text) }

/* Signing in */
.sign-in { width: 100%; max-width: 24rem; margin-inline: auto }
.signed-out { visibility: hidden }
.sign-in-again { width: 26rem; border: 0; background: none; box-shadow: none }
.sign-in-again[open] { display: grid; gap: 1rem }
.sign-in-again > .row { order: -1 }
.sign-in-again::backdrop { background: var(--background) }
fieldset[name=code], fieldset[name=name] { display: contents }
