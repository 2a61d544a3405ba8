// The catalog, as a wall of covers. The search is kept in the address.
import extra/data_table/pagination { Pagination }
import ../../src/catalog { Jacket, Search }
import ../../src/shop { Genre }
import ./cover { Cover }
import ./genres { genre_label }
import ./layout { Shell }

view CatalogScreen(
  edit words: Text = "",
  edit genre: Genre? = none,
  edit page: Int = 1,
) at "/books" in Shell {
  live found = await Server.catalog.browse(Search { words: @words, genre: @genre, page: @page })

  <title>"Books"</title>
  <header>
    <hgroup><h1>"Books"</h1><p role="status">{@found.total.with_noun("book", "books")}</p></hgroup>
  </header>
  <div class="filters" role="search">
    <input
      type="search"
      aria-label="Search"
      placeholder="Search by title or author"
      value={edit @words}
      on.input={@page = 1}
    />
    <select aria-label="Genre" value={edit @genre} on.change={@page = 1}>
      <option value="">"Every genre"</option>
      for choice in Genre.all {
        <option value={choice.name}>{genre_label(choice)}</option>
      }
    </select>
  </div>
  if @found.books.is_empty() {
    <p class="empty">"No books were found. If we're missing one, ask a bookseller to add it."</p>
  }
  <ul class="wall">
    for book in @found.books { <BookTile book={book}/> }
  </ul>
  if @found.page_count > 1 {
    <Pagination page={@found.page} page_count={@found.page_count} on.change={@page = value}/>
  }
}

view BookTile(book: Jacket) {
  <li>
    <a href="/books/{book.id}"><Cover book={book}/><h3>{book.title}</h3></a>
    <p class="muted">{book.author}</p>
  </li>
}
