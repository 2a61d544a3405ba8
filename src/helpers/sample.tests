// Builds small shops for tests that need no server.
import ../access { set_note }
import ../import_rows
import ../notebook { Mark, Note }
import ../shop { Book, Pick, Place, Rating, Series, Shop, Stars }
import ../state { State }
import ./stock_lists { list_of }

// Each book's title is its id.
pub fn add_book(edit db: State, id: Str, author: Str = "A. Writer") {
  if db.shop.books.has(id) { return }
  db.shop.books.put(id, Book { title: id, author, genre: :fiction, blurb: "" })
}

// Reads ratings such as "emma 5, kim 2 private", into each one's book, stars and privacy.
pub fn ratings_in(listed: Str) -> List<(Text, Stars, Bool)> {
  listed.split(',').list().filter(entry => not entry.is_blank()).map(entry => {
    words = entry.words().list()
    (Text(words[0]), Stars(words[1].to_int() else never), words.has("private"))
  })
}

// Gives a reader such ratings, and adds any books that are missing.
pub fn add_reader(edit db: State, id: Str, listed: Str) {
  db.shop.names.put(id, id)
  for (book_id, stars, is_private) in ratings_in(listed) {
    add_book(edit db, book_id)
    add_rating(edit db, id, book_id, stars, Moment.epoch(), is_private)
  }
}

pub fn add_rating(
  edit db: State,
  reader_id: Str,
  book_id: Str,
  stars: Stars,
  at: Moment,
  is_private: Bool = false,
) {
  rating = Rating { stars, review: "", at }
  if is_private {
    set_note(edit db, reader_id, book_id, Note.rated(rating))
  } else {
    db.shop.ratings.put((reader_id, book_id), rating)
  }
}

pub fn add_saga(edit db: State, series_id: Str, book_ids: List<Text>) {
  db.shop.series.put(series_id, Series { name: series_id })
  for i, id in book_ids {
    add_book(edit db, id)
    db.shop.places.put(id, Place { series_id, number: i + 1 })
  }
}

pub fn add_pick(edit db: State, book_id: Str, at: Moment) {
  add_book(edit db, book_id)
  db.shop.picks.put(book_id, Pick { bookseller_id: "sam", note: "Read {book_id}.", at })
}

pub fn withdraw(edit db: State, book_id: Str) {
  _ = db.shop.books.update(book_id, book => { book.is_withdrawn = true })
}

pub fn add_mark(edit db: State, reader_id: Str, book_id: Str, mark: Mark) {
  set_note(edit db, reader_id, book_id, Note.marked(mark))
}

// ## From a stock list

// Returns why each row was skipped.
pub fn add_rows(edit shop: Shop, rows: Str) -> List<Text> {
  import_rows.add_all(edit shop, list_of(rows)).skipped.map(it => "{it.row_number}: {it.reason}")
}

pub fn state_with(rows: Str) -> State {
  var db = State {}
  expect add_rows(edit db.shop, rows).is_empty()
  db
}

// Earthsea has its first book, and Tehanu is withdrawn.
pub fn earthsea_state() -> State {
  var db = state_with("A Wizard of Earthsea,Le Guin,Fantasy,,Earthsea,1\nTehanu,Le Guin,Fantasy,,,")
  withdraw(edit db, "tehanu")
  db
}
