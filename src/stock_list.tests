import ./helpers/stock_lists { list_of }

fn reasons(list: StockList) -> List<Text> { list.skipped.map(it => "{it.row_number}: {it.reason}") }

const emma = Book { title: "Emma", author: "Jane Austen", genre: :romance, blurb: "" }

test "a file is read as a spreadsheet on Windows saves it" {
  lines: List<Text> = [
    "\u{feff}Price,AUTHOR,Title,Genre,Blurb",
    "7.99,Jane Austen,Emma,Romance,\"Handsome, \"\"clever\"\"{each("\n", "\r\n")}and rich.\"",
    "8.99,Jane Austen,{"x".repeat(151)},Romance,",
  ]

  list = read(lines.join("\r\n") + "\r\n")
  book = Book { ..emma, blurb: "Handsome, \"clever\"\nand rich." }
  expect list.rows == [Row { row_number: 2, book, isbn: none, place: none }]
  expect reasons(list) == ["3: It needs a title of up to 150 characters."]
}

test "empty rows, other columns and spaces are ignored, and rows keep their numbers" {
  lines = [
    "",
    " Number ,,SERIES,Isbn,,genre,author,title",
    " , ,",
    "",
    ` 2,a, Novels ,0-14-143958-0,b,ROMANCE , "Jane Austen" ,Emma`,
  ]
  place = NamedPlace { series: "Novels", number: 2 }
  expect read(lines.join(each("\n", "\r\n", "\r")) + "\u{a0}")
    == StockList { rows: [Row { row_number: 5, book: emma, isbn: 9780141439587, place }] }
}

expect read("\u{feff}\"title\",author,genre\nEmma,\"Jane\nAusten\",Romance").rows[0].book == emma

expect list_of("Emma,A,Romance,,Novels,+1").rows[0].place?.number == 1

test "a genre is named as the form shows it" {
  for genre in Genre.all {
    expect list_of("Emma,A,{genre_label(genre).upper_ascii()},,,").rows[0].book.genre == genre
  }

  expect list_of("Emma,A,children’s,,,").rows[0].book.genre == :children
  expect list_of("Emma,A,{each("children", "science_fiction")},,,").rows.is_empty()
}

test "a row with a bad cell is skipped, with its reason" {
  (row, reason) = each(
    ("Emma", "It has 1 cell, and the header has 6."),
    ("Emma,Austen, Jane,Romance,,,", "It has 7 cells, and the header has 6."),
    (" ,A,Romance,,,", "It needs a title of up to 150 characters."),
    ("Emma,,Romance,,,", "It needs an author of up to 100 characters."),
    ("Emma,A,,,,", "It needs a genre."),
    ("Emma,A,Romance,9.78014E+12,,", "“9.78014E+12” isn't an ISBN. Check its digits."),
    ("Emma,A,Romance,,Novels,", "It has a series, but no number."),
    ("Emma,A,Romance,,,1", "It has a number, but no series."),
    ("Emma,A,Romance,,Novels,0", "“0” isn't a place in a series, such as 1 or 2."),
    ("Emma,A,Romance,,Novels,1.5", "“1.5” isn't a place in a series, such as 1 or 2."),
  )

  list = list_of("{row}\nKim,A,Fiction,,,")
  expect reasons(list) == ["2: {reason}"] and list.rows.map(it => it.row_number) == [3]
}

test "a title, an author or a series with nothing visible in it is read as an empty one" {
  blank = each("\u{200e}", "\u{2800}", "\u{3164}")
  row = each("_,A,Crime,,,", "Emma,_,Crime,,,", "Emma,A,Crime,,_,1", "Emma,A,Crime,,_,")
  (list, empty) = (list_of(row.replace("_", blank)), list_of(row.replace("_", "")))
  expect list.rows == empty.rows and reasons(list) == reasons(empty)
}

test "a cell may be just as long as the forms allow, in characters" {
  over = each(0..=4)
  cells =
    List.filled_by(4, i => "é".repeat([150, 100, 1_000, 100][i] + if i == over { 1 } else { 0 }))
  list = read("title,author,blurb,series,number,genre\n{cells.join(",")},1,Crime")
  expect (list.rows.size, list.skipped.size) == if over == 4 { (1, 0) } else { (0, 1) }
}

test "a file is refused whole, saying why" {
  expect read(each("", "\u{feff}\n,,\n")) fails e and e.message == "This file is empty."
  expect read("title,genre\nEmma,Romance") fails e
    and e.message.starts_with("This file has no author column.")
  expect read("title,author,genre,Title") fails e
    and e.message == "This file has two title columns."
  expect read(concat(["title,author,genre\nCaf", [u8(0xe9)], ",A,Crime"])) fails e
    and e.message.starts_with("This file isn't UTF-8 text.")
  expect list_of("Kim,A,Fiction,,,\n\"Emma,A,Romance,,,") fails e
    and e.message
      == "This file isn't CSV as a spreadsheet saves it: a quote isn't closed, on line 3."
  expect list_of(",".repeat(100_000)) fails e
    and e.message.ends_with(": line 2 has too many cells.")
}

test "a file may have 20,000 rows, counting skipped ones and not empty ones" {
  rows = "Emma,A,Romance,,,\n,,,,,\nKim\n".repeat(10_000)
  expect list_of(rows).rows.size == 10_000
  expect list_of("{rows}Kim") fails e
    and e.message == "This file has more than 20,000 rows after its header."
}
