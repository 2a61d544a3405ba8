// What a scene's people do, through the server or the page.
import calls { Edit, ExportCall }
import test_tabs { BrowserTab, css }
import server/scenarios { TestClient, wait }
import ../../share/import_limits { max_bytes }
import ../catalog
import ../imports
import ../picks
import ../ratings { Opinion }
import ../series
import ../shop { PickNote, Stars }
import ../stock { Details }
import ./clients { joined }
import ./sample { ratings_in }
import ./stock_lists { usual_header }

// ## Readers

// Rates a book, or changes the rating that the reader has.
pub fn rate(
  reader: TestClient,
  book_id: Str,
  stars: Stars,
  review: Str = "",
  is_private: Bool = false,
) {
  was = reader.send(Server.ratings.mine(book_id))
  _ = reader.send(Server.ratings.save(book_id, Edit.of(was, Opinion { stars, review, is_private })))
}

pub fn first_rating(book_id: Str, opinion: Opinion) -> ExportCall<Opinion?> {
  Server.ratings.save(book_id, Edit<Opinion?>.of(none, opinion))
}

// Has someone join and give ratings such as "emma 5, kim 2 private".
pub fn joined_with(name: Str, listed: Str) -> TestClient {
  reader = joined(name)
  for (book_id, stars, is_private) in ratings_in(listed) {
    rate(reader, book_id, stars, is_private: is_private)
  }

  reader
}

// ## Booksellers

// Adds novels by one author, whose ids are then their titles in lower case.
pub fn add_books(bookseller: TestClient, titles: List<Text>) {
  for title in titles {
    _ = bookseller.send(Server.stock.add(Details { title, author: "A. Writer" }))
  }
}

// Sends the book's form with a change, and returns what was saved.
pub fn edit_book(bookseller: TestClient, id: Str, change: fn(Details) -> Details) -> Details {
  was = bookseller.send(Server.catalog.book(id)).details
  bookseller.send(Server.stock.update(id, Edit.of(was, change(was))))
}

pub fn give_isbns(bookseller: TestClient, id: Str, isbns: List<Text>) {
  _ = edit_book(bookseller, id, was => Details { ..was, isbns })
}

pub fn add_series(bookseller: TestClient, name: Str, book_ids: List<Text>) {
  id = bookseller.send(Server.series.start(name))
  for book_id in book_ids { bookseller.send(Server.series.add_book(id, book_id)) }
}

pub fn pick(bookseller: TestClient, book_id: Str, note: PickNote) {
  _ = bookseller.send(Server.picks.save(book_id, Edit<PickNote?>.of(none, note)))
}

pub fn import_file(bookseller: TestClient, file: calls.Upload<max_bytes>) {
  seen = bookseller.send(Server.imports.preview(file))
  bookseller.send(Server.imports.confirm(file, seen.fingerprint))
}

// ## On the page

// Previews these rows, on the screen that imports a stock list.
pub fn choose(tab: BrowserTab, rows: Str) { choose_file(tab, "{usual_header}\n{rows}") }

pub fn choose_file(tab: BrowserTab, text: Str) {
  tab.add_file("stock.csv", "text/csv", text)
  tab.type(css("input[type=file]"), "stock.csv")
  wait(1s)
}

// The matches' books or the staff picks, and not those by loved authors, which come below.
pub fn offered(tab: BrowserTab) -> List<Text> { tab.texts(css(".books > .offers h3")) }
