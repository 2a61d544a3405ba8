// Goes around the booksellers' screens. For anyone else, each screen's own query is refused.
import router
import ./layout { Shell }

pub view Desk(children: view()) in Shell {
  live section = router.segments().get(1) else ""

  <header>
    <h1>"The booksellers' desk"</h1>
    <nav class="subnav" aria-label="Desk">
      <a href="/desk" aria-current={if @section == "" { "page" }}>
        "Books"
      </a>
      <a href="/desk/series" aria-current={if @section == "series" { "page" }}>
        "Series"
      </a>
      <a href="/desk/import" aria-current={if @section == "import" { "page" }}>
        "Import"
      </a>
      <a href="/desk/people" aria-current={if @section == "people" { "page" }}>
        "People"
      </a>
    </nav>
  </header>
  children()
}
