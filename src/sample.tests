// Builds small shops for tests that need no server.
import server/private_rows { Private }
import ./notebook { Notebook }
import ./shop { Book, Place, Rating, Series, Stars }
import ./state { State }

// Each book's title is its id.
pub fn add_book(edit db: State, id: Str) {
  if db.shop.books.has(id) { return }
  db.shop.books.put(id, Book { title: id, author: "A. Writer", genre: :fiction, blurb: "" })
}

// Gives a reader ratings such as "emma 5, kim 2 private", and adds any books that are missing.
pub fn add_reader(edit db: State, id: Str, ratings: Str) {
  db.shop.names.put(id, id)
  var notebook = Notebook {}
  for entry in ratings.split(',') {
    words = entry.words().list()
    [book_id, digit, ..] = words else continue
    add_book(edit db, book_id)
    rating = Rating { stars: Stars(digit.to_int() else never), review: "", at: Moment.epoch() }
    if words.has("private") {
      notebook.ratings[book_id] = rating
    } else {
      db.shop.ratings.put((id, book_id), rating)
    }
  }

  db.notebooks.put(id, Private(id, notebook))
}
