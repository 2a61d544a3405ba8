// One book's page.
import ../../src/catalog
import ./cover { Cover }
import ./genres { genre_label }
import ./layout { Shell }

view BookScreen(id: Text) at "/books/{id}" in Shell {
  live book = await Server.catalog.book(id)

  <title>{@book.jacket.title}</title>
  <div class="book">
    <div class="jacket"><Cover book={@book.jacket}/></div>
    <div class="stack about">
      <hgroup>
        <a class="eyebrow" href="/books?genre={@book.genre.name}">{genre_label(@book.genre)}</a>
        <h1>{@book.jacket.title}</h1>
        <p class="author">"by {@book.jacket.author}"</p>
      </hgroup>
      if not @book.blurb.is_blank() { <p class="blurb">{@book.blurb}</p> }
    </div>
  </div>
}
