import ./helpers/sample { earthsea_state, state_with }
import ./helpers/stock_lists { counts, cromwell_rows, earthsea_rows, list_of }

fn preview_in(catalog_rows: Str, rows: Str) -> Preview {
  of(state_with(catalog_rows).shop, list_of(rows))
}

test "a preview counts each new book and series, and each book that gains, once" {
  expect counts(preview_in("", cromwell_rows)) == (3, 1, 0, 0)
  expect counts(preview_in("Wolf Hall,Hilary Mantel,History,,,", cromwell_rows)) == (2, 1, 1, 0)
  expect counts(preview_in("Bring up the bodies,Hilary Mantel,History,,,", cromwell_rows))
    == (2, 1, 1, 0)
  expect counts(preview_in(cromwell_rows, cromwell_rows)) == (0, 0, 0, 0)
}

test "a book doesn't gain by having a sequel, or by a skipped row" {
  expect counts(of(earthsea_state().shop, list_of(earthsea_rows))) == (2, 0, 0, 4)
}

test "a new book is flagged if the catalog has its title, even withdrawn" {
  var db = state_with("Emma,Jane Austen,Romance,,,")
  sample.withdraw(edit db, "emma")
  rows = "EMMA,Jane Austen,Crime,,,\nKim,A,Crime,,,\nKim,B,Crime,,,\nemma,J. A.,Crime,,,\nEmma,J. A.,Crime,,,"
  expect of(db.shop, list_of(rows)).flagged == [
    Flagged { row_number: 3, title: "Kim", author: "A", other_authors: "B" },
    Flagged { row_number: 4, title: "Kim", author: "B", other_authors: "A" },
    Flagged { row_number: 5, title: "emma", author: "J. A.", other_authors: "Jane Austen" },
  ]
}

fn flags(preview: Preview) -> List<Text> {
  preview.flagged.map(it => "{it.row_number}: {it.other_authors}")
}

test "a flag names the catalog's authors, and then the file's in order" {
  rows = "Kim,C,Crime,,Saga,1\nKIM,B,Crime,,,\nKim,Z,Crime,,,"
  expect flags(preview_in("Kim,Z,Crime,,,", rows)) == ["2: Z; B", "3: Z; C"]
}

test "a new book isn't flagged for a row that adds no book" {
  other = each("Kim,B,Crime,,Saga,2", "Kim,B,Cookery,,,", "Kim,B,Crime,0141439580,,")
  expect flags(preview_in("", "Kim,A,Crime,0141439580,,\n{other}")).is_empty()
}

test "a flag names up to five authors" {
  (count, named) = each((5, "P0; P1; P2; P3; P4"), (7, "P0; P1; P2; P3; P4; and 2 others"))
  catalog = List.filled_by(count, i => "Poems,P{i},Poetry,,,").join("\n")
  expect preview_in(catalog, "Poems,Keats,Poetry,,,").flagged[0].other_authors == named
}

test "a flag doesn't name or count its own author, wherever that comes" {
  rows = List.filled_by(7, i => "Poems,P{i},Poetry,,,")
  seven = flags(preview_in("", rows.join("\n")))
  expect seven[0] == "2: P1; P2; P3; P4; P5; and 1 other"
  expect seven[4] == "6: P0; P1; P2; P3; P5; and 1 other"
  expect seven[6] == "8: P0; P1; P2; P3; P4; and 1 other"
  expect flags(preview_in("", rows[..6].join("\n")))[0] == "2: P1; P2; P3; P4; P5"
}

test "the fingerprint stays through an unrelated change, even one that takes a new book's id" {
  catalog = each("Emma,Jane Austen,Romance,0141439580,,", "Wolf Hall!,B,Crime,,Thomas Cromwell!,1")
  expect preview_in(catalog, cromwell_rows) == preview_in("", cromwell_rows)
}

test "the fingerprint changes with what the import does, even if the counts don't" {
  (catalog, changed, rows) = each(
    // Another book gains the place.
    ("Emma,A,Crime,0141439580,,", "Kim,A,Crime,0141439580,,", "Ada,A,Crime,0141439580,Saga,1"),
    // The book gains less.
    ("Emma,A,Crime,,,", "Emma,A,Crime,0141439580,,", "Emma,A,Crime,0141439580,Saga,1"),
    // Another row is skipped.
    ("Emma,A,Crime,,Saga,1", "Kim,A,Crime,,Saga,1", "Emma,A,Crime,,Saga,1\nKim,A,Crime,,Saga,1"),
    // The new book may now be a duplicate.
    ("", "Emma,B,Crime,,,", "Emma,A,Crime,,,"),
  )

  (seen, now) = (preview_in(catalog, rows), preview_in(changed, rows))
  expect counts(seen) == counts(now) and seen.fingerprint != now.fingerprint
}

test "the fingerprint covers every cell that's saved" {
  file = "title,author,genre,blurb,isbn,series,number\nEmma,Jane,Crime,Witty,0141439580,Saga,1"
  (cell, other) = each(
    ("Emma", "EMMA"),
    ("Jane", "Joan"),
    ("Crime", "Poetry"),
    ("Witty", "Wry"),
    ("0141439580", "080442957X"),
    ("Saga", "Epic"),
  )
  expect of(Shop {}, stock_list.read(file))
    != of(Shop {}, stock_list.read(file.replace(cell, other)))
}
