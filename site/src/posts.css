.post { display: flex; flex-direction: column; gap: .6rem }
.post.card { gap: 1rem }
.post.card .byline { margin-top: auto }
.subject { display: grid; grid-template-columns: 4rem minmax(0, 1fr); gap: 1rem; align-items: center }
.subject h3 { font-size: 1.15rem; line-height: 1.2 }
.byline { --gap: .6rem; font-size: .9rem }
.reader { font-weight: 600; min-width: 0; overflow-wrap: anywhere }
.subject p { margin: .15rem 0 }
