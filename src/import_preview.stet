// What an import would do. That's found by making it in a copy of the shop, and comparing the two.
import codec
import fields
import json { Json }
import sha256
import ../share/direction { isolated }
import ./import_rows { Outcome }
import ./isbn { Isbn }
import ./look_alike
import ./shop { Book, Shop }
import ./stock_list { Row, Skipped, StockList }

// A new book whose title is under `other_authors` too, in the catalog or among the new books.
pub data Flagged { key row_number: Int, title: Text, author: Text, other_authors: Text }

pub Flagged is fields.Fields

pub data Preview {
  new_books: Size,
  new_series: Size,
  gaining_books: Size,
  skipped: List<Skipped>,
  flagged: List<Flagged>,

  // Two imports have the same one if they add the same things, and skip and flag the same rows.
  fingerprint: Text,
}

pub fn of(shop: Shop, list: StockList) -> Preview {
  var trial = copy shop

  // allow(lost-edit): a preview saves nothing.
  outcome = import_rows.add_all(edit trial, list)
  describe(shop, trial, outcome)
}

pub fn describe(before: Shop, after: Shop, outcome: Outcome) -> Preview {
  added = additions(before, after)
  flagged = possible_duplicates(before, outcome.new_books)
  Preview {
    new_books: added.count(it => it is :book(..)),
    new_series: added.count(it => it is :series(_)),
    gaining_books: Set.of(added.filter_map(it => it.gaining_book_id())).size,
    fingerprint: fingerprint_of(added, outcome.skipped, flagged),
    skipped: outcome.skipped,
    flagged,
  }
}

// A book or a series. A new one goes by its name, since an unrelated change can take its id.
type Subject = existing(id: Text) | new_book(title: Text, author: Text) | new_series(name: Text)

Subject is Json

type Addition =
  | book(title: Text, author: Text, genre: Text, blurb: Text)
  | series(name: Text)
  | isbn(book: Subject, isbn: Isbn)
  | place(book: Subject, series: Subject, number: Int)

Addition is Json

fn Addition.gaining_book_id(self) -> Text? {
  match self {
    :isbn(:existing(id), _) | :place(:existing(id), _, _) => id
    else => none
  }
}

// These are all that differs, since an import only adds.
fn additions(before: Shop, after: Shop) -> List<Addition> {
  var added = List<Addition>(), new_books = Map<Text, Subject>(), new_series = Map<Text, Subject>()
  for row in after.books.all() {
    if before.books.has(row.key()) { continue }
    book = row.value()
    new_books[row.key()] = :new_book(book.title, book.author)
    added.push(:book(book.title, book.author, book.genre.name, book.blurb))
  }

  for (id, series) in after.series.all().to_list() {
    if before.series.has(id) { continue }
    new_series[id] = :new_series(series.name)
    added.push(:series(series.name))
  }

  for (number, edition) in after.editions.all().to_list() {
    if not before.editions.has(number) {
      added.push(:isbn(subject(new_books, edition.book_id), number))
    }
  }

  for (id, place) in after.places.all().to_list() {
    if before.places.has(id) { continue }
    added.push(:place(subject(new_books, id), subject(new_series, place.series_id), place.number))
  }

  added
}

fn subject(new_by_id: Map<Text, Subject>, id: Text) -> Subject {
  new_by_id.get(id) else :existing(id)
}

fn fingerprint_of(added: [Addition], skipped: [Skipped], flagged: [Flagged]) -> Text {
  // These are sorted since they came in the order of their ids.
  lines = added.map(it => hash(json.encode(it))).sorted()
    + skipped.map(row => "skipped {row.row_number}")
    + flagged.map(row => "flagged {row.row_number}")
  hash(lines.join("\n"))
}

fn hash(text: Str) -> Text { codec.hex(sha256.sha256(text)) }

fn possible_duplicates(before: Shop, new_books: [Row]) -> List<Flagged> {
  var authors_by_title = Map<Text, List<Text>>()
  for row in before.books.all() {
    book = row.value()
    authors_by_title.get_or_insert(look_alike.key(book.title), []).push(book.author)
  }

  titles = new_books.map(row => look_alike.key(row.book.title))
  for at, row in new_books {
    authors_by_title.get_or_insert(titles[at], []).push(row.book.author)
  }

  var flagged = List<Flagged>()
  for at, Row { row_number, book, .. } in new_books {
    authors = authors_by_title.get(titles[at]) else never
    if authors.size == 1 { continue }
    other_authors = first_few_others(authors, book.author)
    flagged.push(Flagged { row_number, title: book.title, author: book.author, other_authors })
  }

  flagged
}

// If thousands of books are called "Poems", each one's flag can't name all the others.
const max_authors_named = 5

// `own` is in `authors` just once, since a book is only new if no other has its title and author.
fn first_few_others(authors: [Text], own: Str) -> Text {
  few = authors.first_items(max_authors_named + 1).filter(it => it != own)
  named = few.first_items(max_authors_named).map(it => isolated(it)).join("; ")
  others = authors.size - 1 - max_authors_named
  if others > 0 { "{named}; and {others.with_noun("other", "others")}" } else { named }
}
