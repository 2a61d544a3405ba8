// The catalog, as a wall of covers. The search is kept in the address.
import extra/data_table/pagination { Pagination }
import ../../share/direction { isolated }
import ../../share/genres { Genre, genre_label }
import ../../src/catalog { Order, Search, Tile }
import ./cover { Cover }
import ./layout { Shell }
import ./rating_dialog { open_rating }
import ./stars { average_text }

table order_label(order: Order) -> Str {
  :title      => "By title"
  :best_loved => "Most loved"
  :most_rated => "Most rated"
}

view CatalogScreen(
  edit words: Text = "",
  edit genre: Genre? = none,
  edit only_picks: Bool = false,
  edit order: Order = :title,
  edit page: Int = 1,
) at "/books" in Shell {
  live found = await Server.catalog.browse(Search {
    words: @words,
    genre: @genre,
    only_picks: @only_picks,
    order: @order,
    page: @page,
  })

  <title>"Books"</title>
  <header>
    <hgroup><h1>"Books"</h1><p role="status">{@found.total.with_noun("book", "books")}</p></hgroup>
  </header>
  <div class="filters" role="search">
    <input
      type="search"
      aria-label="Search"
      placeholder="Search by title, author or ISBN"
      value={edit @words}
      on.input={@page = 1}
    />
    <select aria-label="Genre" value={edit @genre} on.change={@page = 1}>
      <option value="">"Every genre"</option>
      for choice in Genre.all {
        <option value={choice.name}>{genre_label(choice)}</option>
      }
    </select>
    <select aria-label="Order" value={edit @order} on.change={@page = 1}>
      for choice in Order.all {
        <option value={choice.name}>{order_label(choice)}</option>
      }
    </select>
    <label>
      <input type="checkbox" checked={edit @only_picks} on.change={@page = 1}/> "Staff picks"
    </label>
  </div>
  if @found.books.is_empty() {
    <p class="empty">"No books were found. If we're missing one, ask a bookseller to add it."</p>
  }
  <ul class="wall">
    for tile in @found.books key tile.jacket.id { <BookTile tile={tile}/> }
  </ul>
  if @found.page_count > 1 {
    <Pagination page={@found.page} page_count={@found.page_count} on.change={@page = value}/>
  }
}

view BookTile(tile: Tile) {
  book = tile.jacket

  <li>
    <a href="/books/{book.id}"><Cover book={book}/><h3>{isolated(book.title)}</h3></a>
    <p class="muted">{isolated(book.author)}</p>
    <div class="row figures">
      if tile.tally.total > 0 {
        <span>
          <span class="star">"★"</span>
          " {average_text(tile.tally)} "
          <span class="muted">"({tile.tally.total})"</span>
        </span>
      }
      if tile.is_pick { <span class="badge warning">"Staff pick"</span> }
      if tile.mine is some(mine) {
        <span class="badge primary">"You: {mine.stars} ★"</span>
      } else {
        <button class="link" aria-label="Rate {book.title}" on.click={open_rating(book)}>
          "Rate"
        </button>
      }
    </div>
  </li>
}
