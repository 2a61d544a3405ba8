// A slow, plain import, written from the rules in NOTES.md, to compare with the real one.
import ./helpers/stock_lists { list_of }
import ./import_preview
import ./import_rows
import ./shop { Shop }
import ./stock_list { StockList }

// There are few of each, so that rows often meet.
type Title = emma | kim | dune | ada
type Saga = red | blue
type IsbnIndex = Int where 0 <= it < 4
type Number = Int where 1 <= it <= 3

const isbns = [9780007230181, 9780007480999, 9780141439587, 9780804429573]

data Line {
  title: Title,
  is_shouted: Bool,
  is_by_another: Bool,
  isbn: IsbnIndex?,
  place: (Saga, Number)?,
}

fn Line.spelling(self) -> Text {
  if @is_shouted { @title.name.upper_ascii() } else { @title.name }
}

fn Line.author(self) -> Text {
  if @is_by_another { "Bo" } else { "Al" }
}

fn Line.csv(self) -> Text {
  isbn: Text = if @isbn is some(index) { "{isbns[index]}" } else { "" }
  place: Text = if @place is some((saga, number)) { "{saga.name},{number}" } else { "," }
  "{@spelling()},{@author()},Crime,{isbn},{place}"
}

data Entry {
  title: Text,
  author: Text,
  is_withdrawn: Bool = false,
  isbns: Set<Int> = Set(),
  place: (Text, Int)? = none,
}

// Returns the numbers of the rows that were skipped.
fn plain_import(edit entries: List<Entry>, lines: [Line]) -> List<Int> {
  var skipped = List<Int>()
  for turn in 0..=3 {
    for at, line in lines {
      if (line.place?.1 else 0) == turn and not accept(edit entries, line) { skipped.push(at + 2) }
    }
  }

  skipped.sorted()
}

fn accept(edit entries: List<Entry>, line: Line) -> Bool {
  by_isbn = entries.find_where(it => line.isbn is some(index) and it.isbns.has(isbns[index]))
  by_name = entries.find_where(
    it => it.title.lower_ascii() == line.title.name and it.author == line.author()
  )
  if by_isbn is not none and by_name is not none and by_isbn != by_name { return false }
  if by_isbn is some(at)
      and entries[at].title.lower_ascii() != line.title.name
      and entries[at].author != line.author() {
    return false
  }

  found = if by_isbn is none { by_name } else { by_isbn }
  var entry = if found is some(at) {
    entries[at]
  } else {
    Entry { title: line.spelling(), author: line.author() }
  }

  if line.place is some((saga, number)) {
    place = (Text(saga.name), Int(number))
    is_next = number == entries.count(it => it.place?.0 == saga.name) + 1
    may_join = entry.place is none and not entry.is_withdrawn and is_next
    if entry.place != place and not may_join { return false }
    entry.place = place
  }

  if line.isbn is some(index) { entry.isbns.add(isbns[index]) }
  if found is some(at) { entries[at] = entry } else { entries.push(entry) }
  true
}

// Returns each new book that has another's title, and that one's author.
fn plain_flags(entries: [Entry], old_count: Int) -> List<(Text, Text, Text)> {
  entries[old_count..].filter_map(new => {
    other = try entries.first_where(
      it => it.title.lower_ascii() == new.title.lower_ascii() and it.author != new.author
    )
    (copy new.title, copy new.author, copy other.author)
  })
}

fn flags_of(shop: Shop, list: StockList) -> List<(Text, Text, Text)> {
  import_preview.of(shop, list).flagged
    .map(it => (copy it.title, copy it.author, copy it.other_authors))
}

fn entries_of(shop: Shop) -> List<Entry> {
  in_order(shop.books.all().to_list().map(((id, book)) => Entry {
    title: book.title,
    author: book.author,
    is_withdrawn: book.is_withdrawn,
    isbns: Set.of(shop.isbns_of(id).map(it => Int(it))),
    place: shop.places.get(id).map(it => (Text(shop.series_with(it.series_id).name), it.number)),
  }))
}

fn in_order(entries: [Entry]) -> List<Entry> {
  entries.sorted_by(it => (it.title[..], it.author[..]))
}

// After each file, the books that have one title are withdrawn.
test "any files are imported as the plain model says, and a second time change nothing" (
  files: [([Line; 8], Title?); 3],
) {
  var shop = Shop {}, entries = List<Entry>()
  for (lines, withdrawn) in files {
    list = list_of(lines.map(it => it.csv()).join("\n"))
    (flags, old_count) = (flags_of(shop, list), entries.size)
    outcome = import_rows.add_all(edit shop, list)
    expect outcome.skipped.map(it => it.row_number) == plain_import(edit entries, lines)
    expect entries_of(shop) == in_order(entries)
    expect flags.sorted() == plain_flags(entries, old_count).sorted()

    expect flags_of(shop, list).is_empty()
    expect import_rows.add_all(edit shop, list).new_books.is_empty()
    expect entries_of(shop) == in_order(entries)
    expect shop.series.size() == entries.count(it => it.place?.1 == 1)

    for edit entry in entries {
      if entry.title.lower_ascii() == withdrawn?.name { entry.is_withdrawn = true }
    }

    for id in shop.books.all().keys() {
      _ = shop.books.update(id, book => {
        if book.title.lower_ascii() == withdrawn?.name { book.is_withdrawn = true }
      })
    }
  }
}
