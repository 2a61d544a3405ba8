// Reads the CSV file that the shop's till exports. Nothing here depends on the catalog.
import calls
import csv
import fields
import unicode
import ../share/direction { isolated }
import ../share/genres { Genre, genre_label }
import ../share/import_limits { max_rows }
import ./isbn { Isbn }
import ./look_alike
import ./shop { Author, Blurb, Book, SeriesName, Title }

pub data NamedPlace { series: SeriesName, number: Int }

// `row_number` is the one that a spreadsheet shows beside the row.
pub data Row { row_number: Int, book: Book, isbn: Isbn?, place: NamedPlace? }
pub data Skipped { key row_number: Int, title: Text, reason: Text }

pub Skipped is fields.Fields

// Both lists are in the file's order.
pub data StockList { rows: List<Row> = [], skipped: List<Skipped> = [] }

// A failure that only costs its own row.
pub data Skip { reason: Text }

// No spreadsheet is this wide, and a file of nothing but commas would otherwise take a gigabyte.
const max_cells = 100_000

// Fails if the file is refused whole.
pub fn read(bytes: [u8]) -> StockList fails calls.CallError {
  text = bytes.utf8() else fail calls.invalid("This file isn't UTF-8 text. Save it as “CSV UTF-8”.")
  strict = csv.repair(text, ',', csv.Leniency { trim_around_quotes: true })
  var reader = csv.reader(strict, ',')
  reader.max_cells = max_cells
  if not next_filled_row(edit reader) { fail calls.invalid("This file is empty.") }
  header = header_from(reader.row)

  var list = StockList {}
  while next_filled_row(edit reader) {
    if list.rows.size + list.skipped.size == max_rows {
      fail calls.invalid("This file has more than {max_rows.with_commas()} rows after its header.")
    }

    row = row_from(header, reader.row, reader.row_number) catch skip {
      title = shortened(header.line(reader.row, :title))
      list.skipped.push(Skipped { row_number: reader.row_number, title, reason: skip.reason })
      continue
    }

    list.rows.push(row)
  }

  list
}

fn next_filled_row(edit reader: csv.Reader) -> Bool {
  loop {
    has_row = reader.next() catch problem {
      why = if problem.kind is :too_many_cells {
        "line {problem.line} has too many cells"
      } else {
        "{problem}"
      }

      fail calls.invalid("This file isn't CSV as a spreadsheet saves it: {why}.")
    }

    if not has_row { return false }
    if reader.row.any(cell => not unicode.trim(cell).is_empty()) { return true }
  }
}

table Column | is_needed: Bool {
  title      | true
  author     | true
  genre      | true
  isbn       | false
  blurb      | false
  series     | false
  number     | false
}

type Header { width: Size, positions: Map<Column, Size> }

fn header_from(names: [Text]) -> Header {
  var positions = Map<Column, Size>()
  for at, name in names {
    column = Column.from_name(unicode.trim(name).lower_ascii()) else continue
    if positions.has(column) {
      fail calls.invalid("This file has two {column.name} columns.")
    }

    positions[column] = at
  }

  if Column.all.first_where(it => it.is_needed and not positions.has(it)) is some(missing) {
    fail calls.invalid(
      "This file has no {missing.name} column. Its header has to name one, with commas between the names."
    )
  }

  Header { width: names.size, positions }
}

// A cell that isn't there is empty.
fn Header.cell(self, cells: [Text], column: Column) -> Text {
  at = @positions.get(column) else return ""
  cell = cells.get(at) else return ""

  // A form sends each line break as one character.
  unicode.trim(cell).replace("\r\n", "\n").replace("\r", "\n")
}

// For a cell whose field in the form has only one line. It's empty if nothing in it is visible.
fn Header.line(self, cells: [Text], column: Column) -> Text {
  cell = @cell(cells, column)
  if look_alike.has_visible(cell) { cell.replace("\n", " ") } else { "" }
}

fn row_from(header: Header, cells: [Text], row_number: Int) -> Row fails Skip {
  if cells.size != header.width {
    fail Skip {
      reason: "It has {cells.size.with_noun("cell", "cells")}, and the header has {header.width}.",
    }
  }

  book = Book {
    title: Title.of(header.line(cells, :title))
      else fail Skip { reason: "It needs a title of up to 150 characters." },
    author: Author.of(header.line(cells, :author))
      else fail Skip { reason: "It needs an author of up to 100 characters." },
    genre: genre_from(header.cell(cells, :genre)),
    blurb: Blurb.of(header.cell(cells, :blurb))
      else fail Skip { reason: "Its blurb has more than 1,000 characters." },
  }

  Row {
    row_number,
    book,
    isbn: isbn_from(header.cell(cells, :isbn)),
    place: place_from(header.line(cells, :series), header.cell(cells, :number)),
  }
}

fn genre_from(cell: Str) -> Genre {
  if cell.is_empty() { fail Skip { reason: "It needs a genre." } }
  label = cell.replace("’", "'")  // A spreadsheet may curl an apostrophe as it's typed.
  Genre.all.first_where(genre => genre_label(genre).equals_no_case_ascii(label))
    else fail Skip { reason: "{quoted(cell)} isn't one of the genres." }
}

fn isbn_from(cell: Str) -> Isbn? {
  if not look_alike.has_visible(cell) { return none }
  isbn.parse(cell) else fail Skip { reason: "{quoted(cell)} isn't an ISBN. Check its digits." }
}

fn place_from(name: Str, digits: Str) -> NamedPlace? {
  if name.is_empty() and digits.is_empty() { return none }
  if name.is_empty() { fail Skip { reason: "It has a number, but no series." } }
  if digits.is_empty() { fail Skip { reason: "It has a series, but no number." } }
  series = SeriesName.of(name)
    else fail Skip { reason: "Its series' name has more than 100 characters." }
  match digits.to_int() {
    some(number) if number >= 1 => NamedPlace { series, number }
    else => fail Skip { reason: "{quoted(digits)} isn't a place in a series, such as 1 or 2." }
  }
}

fn quoted(cell: Str) -> Text { "“{isolated(shortened(cell))}”" }

// A cell that's refused may be of any length.
fn shortened(cell: Str) -> Text {
  start = cell.first_bytes(80)
  if start == cell { cell } else { "{start}…" }
}
