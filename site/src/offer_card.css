.offer { display: grid; grid-template: "jacket title" auto "jacket why" 1fr "jacket answers" auto / 8.5rem minmax(0, 1fr); gap: 1rem 1.75rem; padding: 1.5rem }
.jacket { grid-area: jacket }
hgroup { grid-area: title }
h3 { font-size: 1.5rem; line-height: 1.15 }
.why { grid-area: why }
.answers { --gap: .25rem; grid-area: answers }

@media (width < 40rem) {
  .offer { grid-template: "jacket title" auto "why why" auto "answers answers" auto / 4.5rem minmax(0, 1fr); gap: 1rem; padding: 1rem }
  hgroup { align-self: center }
  .answers :global(button) { padding-inline: .5rem; font-size: .88rem }
}
