// Where booksellers start a series and put its books in order.
import calls
import editing { Draft }
import icons { Icon }
import extra/sortable { Sortable }
import widgets/combobox { Option, SearchableSelect }
import widgets/dialog
import ../../src/catalog { Jacket }
import ../../src/series { SeriesOrder }
import ./desk { Desk }

view DeskSeriesScreen() at "/desk/series" in Desk {
  live all = await Server.series.list()

  <title>"Series"</title>
  <form
    class="row short-form"
    on.submit={
      _ = await Server.series.start(form)
      form.reset()
    }
  >
    <div>
      <input name="name" aria-label="New series" placeholder="Name of a new series" required/>
    </div>
    <button class="primary">"Start a series"</button>
  </form>
  if @all.is_empty() {
    <p class="empty">
      "No series yet. Record one, and nobody will be told to start at book three."
    </p>
  }
  <div class="series-cards">
    for one in @all { <SeriesCard order={one}/> }
  </div>
}

view SeriesCard(order: SeriesOrder) {
  live decision = calls.deciding_on(order)
  var is_renaming = false

  fn delete() {
    detail = "Its books stay in the catalog, and may then be recommended in any order."
    if await dialog.confirm(
      "Delete {order.name}?",
      detail,
      accept: "Delete",
      is_destructive: true,
    ) {
      await Server.series.delete(@decision.seen)
    }
  }

  <article class="card stack" aria-label={order.name}>
    if @is_renaming {
      <RenameForm order={order} on.close={@is_renaming = false}/>
    } else {
      <div class="row heading">
        <h2>{order.name}</h2>
        <button class="ghost icon" aria-label="Rename {order.name}" on.click={@is_renaming = true}>
          <Icon name={icons.pencil}/>
        </button>
        <button class="ghost icon" aria-label="Delete {order.name}" on.click={await delete()}>
          <Icon name={icons.trash_2}/>
        </button>
      </div>
    }
    <BookOrder order={order}/>
    <AddBookForm order={order}/>
  </article>
}

view BookOrder(order: SeriesOrder) {
  live books = with_pending_moves(order)

  if @books.is_empty() { <p class="muted">"Add its first book below."</p> }
  <Sortable
    items={@books}
    id={book => book.id}
    name={book => book.title}
    label="Order of {order.name}"
    on.move={Server.series.move_book(order.id, value.id, value.before)}
  >
    view row(book) {
      <span class="entry">
        "{(@books.find(book) else 0) + 1}. {book.title}"
        if order.withdrawn_ids.has(book.id) { " "<span class="badge">"Withdrawn"</span> }
      </span>
      <button
        class="ghost icon small"
        aria-label="Take out {book.title}"
        on.click={await Server.series.remove_book(order.id, book.id)}
      >
        <Icon name={icons.x}/>
      </button>
    }
  </Sortable>
}

// Keeps a book where it was dropped until the server has answered.
fn with_pending_moves(order: SeriesOrder) -> List<Jacket> {
  var books = copy order.books
  for call in Server.series.move_book.pending {
    from = books.find_where(book => book.id == call.args.book_id) else continue
    moved = books.remove(from)
    books.insert(books.find_where(book => book.id == call.args.ahead_of) else books.size, moved)
  }

  books
}

view AddBookForm(order: SeriesOrder) {
  var words = ""
  live found = Server.series.loose_books(@words)
  live options = @found.map(books => books.map(it => Option {
    value: it.id,
    label: "{it.title}, by {it.author}",
  }))

  // allow(unchecked-edit): This only adds a book, and its field starts blank.
  <form
    class="row"
    on.submit={
      await Server.series.add_book(order.id, form)
      form.reset()
    }
  >
    <div class="grow">
      <SearchableSelect
        name="book_id"
        aria-label="Next book of {order.name}"
        placeholder="Find its next book"
        required
        options={@options}
        on.search={@words = value}
      />
    </div>
    <button aria-label="Add to {order.name}">"Add"</button>
  </form>
}

view RenameForm(order: SeriesOrder, on.close) {
  var draft = Draft.of(order.name)

  <form
    class="row"
    edits={edit @draft}
    key={order.id}
    on.submit={
      await Server.series.rename(order.id, form)
      on.close()
    }
  >
    <div class="grow"><input aria-label="Name" value={edit @draft} required autofocus/></div>
    <button>"Save"</button>
    <button type="button" class="ghost" on.click={on.close()}>"Cancel"</button>
  </form>
}
