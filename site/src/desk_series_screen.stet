// Where booksellers start a series and put its books in order.
import calls
import editing { Draft }
import icons { Icon }
import text_search
import extra/data_table/pagination { Pagination }
import extra/sortable { Sortable }
import widgets/combobox { Option, SearchableSelect }
import widgets/dialog
import ../../share/direction { isolated }
import ../../src/catalog { Jacket }
import ../../src/series { SeriesOrder }
import ./desk { Desk }

// An import can start a thousand series, whose cards would take seconds to draw.
const page_size = 24

view DeskSeriesScreen(edit words: Text = "", edit page: Int = 1) at "/desk/series" in Desk {
  live all = await Server.series.list()
  live found = @all.filter(series => text_search.contains(series.name, @words.trim()))
  live page_count = max(1, @found.size.ceil_div(page_size))
  live shown_page = @page.clamp(1, @page_count)

  fn turn_to(id: Str) {
    position = @all.find_where(series => series.id == id) else return
    (@words, @page) = ("", position / page_size + 1)
  }

  <title>"Series"</title>
  <form
    class="row short-form"
    on.submit={
      id = await Server.series.start(form)
      form.reset()
      turn_to(id)
    }
  >
    <div>
      <input name="name" aria-label="New series" placeholder="Name of a new series" required/>
    </div>
    <button class="primary">"Start a series"</button>
  </form>
  if @all.is_empty() {
    <p class="empty">
      "No series yet. Record one, and nobody will be told to start at book three."
    </p>
  }
  if @all.size > page_size or not @words.is_empty() {
    <div class="row" role="search">
      <input
        type="search"
        aria-label="Find a series"
        placeholder="Find a series"
        value={edit @words}
        on.input={@page = 1}
      />
      <span class="muted" role="status">"{@found.size.with_commas()} series"</span>
    </div>
  }
  <div class="series-cards">
    for one in @found.chunk_up_to(@shown_page - 1, page_size) { <SeriesCard order={one}/> }
  </div>
  if @page_count > 1 {
    <Pagination page={@shown_page} page_count={@page_count} on.change={@page = value}/>
  }
}

view SeriesCard(order: SeriesOrder) {
  live decision = calls.deciding_on(order)
  var is_renaming = false

  fn delete() {
    detail = "Its books stay in the catalog, and may then be recommended in any order."
    if await dialog.confirm(
      "Delete {isolated(order.name)}?",
      detail,
      accept: "Delete",
      is_destructive: true,
    ) {
      await Server.series.delete(@decision.seen)
    }
  }

  <article class="card stack" aria-label={order.name}>
    if @is_renaming {
      <RenameForm order={order} on.close={@is_renaming = false}/>
    } else {
      <div class="row heading">
        <h2>{isolated(order.name)}</h2>
        <button class="ghost icon" aria-label="Rename {order.name}" on.click={@is_renaming = true}>
          <Icon name={icons.pencil}/>
        </button>
        <button class="ghost icon" aria-label="Delete {order.name}" on.click={await delete()}>
          <Icon name={icons.trash_2}/>
        </button>
      </div>
    }
    <BookOrder order={order}/>
    <AddBookForm order={order}/>
  </article>
}

view BookOrder(order: SeriesOrder) {
  live books = with_pending_moves(order)
  live numbers = Map.of_pairs(List.filled_by(@books.size, i => (copy @books[i].id, i + 1)))

  if @books.is_empty() { <p class="muted">"Add its first book below."</p> }
  <Sortable
    items={@books}
    id={book => book.id}
    name={book => isolated(book.title)}
    label="Order of {isolated(order.name)}"
    on.move={Server.series.move_book(order.id, value.id, value.before)}
  >
    view row(book) {
      <span class="entry">
        "{@numbers.get(book.id) else 1}. {isolated(book.title)}"
        if order.withdrawn_ids.has(book.id) { " "<span class="badge">"Withdrawn"</span> }
      </span>
      <button
        class="ghost icon small"
        aria-label="Take out {book.title}"
        on.click={await Server.series.remove_book(order.id, book.id)}
      >
        <Icon name={icons.x}/>
      </button>
    }
  </Sortable>
}

// Keeps a book where it was dropped until the server has answered.
fn with_pending_moves(order: SeriesOrder) -> List<Jacket> {
  var books = copy order.books
  for call in Server.series.move_book.pending {
    from = books.find_where(book => book.id == call.args.book_id) else continue
    moved = books.remove(from)
    books.insert(books.find_where(book => book.id == call.args.ahead_of) else books.size, moved)
  }

  books
}

view AddBookForm(order: SeriesOrder) {
  var words = ""
  live found = Server.series.loose_books(@words)
  live options = @found.map(books => books.map(it => Option {
    value: it.id,
    label: "{isolated(it.title)}, by {isolated(it.author)}",
  }))

  // allow(unchecked-edit): This only adds a book, and its field starts blank.
  <form
    class="row"
    on.submit={
      await Server.series.add_book(order.id, form)
      form.reset()
    }
  >
    <div class="grow">
      <SearchableSelect
        name="book_id"
        aria-label="Next book of {order.name}"
        placeholder="Find its next book"
        required
        options={@options}
        on.search={@words = value}
      />
    </div>
    <button aria-label="Add to {order.name}">"Add"</button>
  </form>
}

view RenameForm(order: SeriesOrder, on.close) {
  var draft = Draft.of(order.name)

  <form
    class="row"
    edits={edit @draft}
    key={order.id}
    on.submit={
      await Server.series.rename(order.id, form)
      on.close()
    }
  >
    <div class="grow"><input aria-label="Name" value={edit @draft} required autofocus/></div>
    <button>"Save"</button>
    <button type="button" class="ghost" on.click={on.close()}>"Cancel"</button>
  </form>
}
