import ./for_you { first_screen }
import ./helpers/sample { add_rows, earthsea_state, state_with }
import ./helpers/stock_lists {
  austen_rows, counts, cromwell_rows, earthsea_rows, faulty_rows, list_of,
}
import ./import_preview
import ./state { State }

fn titles_in(shop: Shop, series_id: Str) -> List<Text> {
  shop.books_in(series_id).map(id => Text(shop.book(id).title))
}

test "rows are taken by number, and two editions become one book" {
  shop = state_with(cromwell_rows).shop
  expect titles_in(shop, "thomas-cromwell")
    == ["Wolf Hall", "Bring Up the Bodies", "The Mirror and the Light"]
  expect shop.books.size() == 3
    and shop.series.all().values() == [Series { name: "Thomas Cromwell" }]
  expect shop.isbns_of("wolf-hall") == [9780007230181, 9780007230204]
}

test "a skipped row adds no book, ISBN or series" {
  var shop = state_with(austen_rows).shop
  expect add_rows(edit shop, faulty_rows) == [
    "2: Its ISBN belongs to Emma by Jane Austen.",
    "3: “9781526622427” isn't an ISBN. Check its digits.",
    "4: “Cookery” isn't one of the genres.",
    "5: It needs an author of up to 100 characters.",
    "6: It has a series, but no number.",
  ]
  expect shop.books.all().keys() == ["emma", "persuasion", "piranesi"]
  expect shop.editions.size() == 1 and shop.series.size() == 0
}

test "one edition's row adds a book, though another's was skipped" {
  var shop = Shop {}
  rows = "Dune Messiah,Herbert,Fiction,0141439580,Dune,2\nDune Messiah,Herbert,Fiction,080442957X,,"
  expect add_rows(edit shop, rows) == ["2: Dune has no book 1."]
  expect shop.isbns_of("dune-messiah") == [9780804429573] and not shop.places.has("dune-messiah")
}

test "a book only takes the next place in a series, which is then recommended from its start" {
  var db = earthsea_state()
  expect add_rows(edit db.shop, earthsea_rows) == [
    "4: Earthsea already has a book 3.",
    "5: It's withdrawn, so it can't join a series.",
    "6: Earthsea has no book 4.",
    "7: Dune has no book 1.",
  ]
  expect titles_in(db.shop, "earthsea")
    == ["A Wizard of Earthsea", "The Tombs of Atuan", "The Farthest Shore"]
  expect db.shop.books.size() == 4 and db.shop.series.size() == 1

  sample.add_reader(edit db, "ann", "a 5, b 5, c 5")
  sample.add_reader(edit db, "bo", "a 5, b 5, c 5, the-farthest-shore 5")
  expect first_screen(db, "ann").recommendations.map(it => it.offer.book.title)
    == ["A Wizard of Earthsea"]
}

test "a book that has a place keeps it, and gains an ISBN there even if it's withdrawn" {
  var db = state_with("Emma,A,Romance,,Novels,1")
  sample.withdraw(edit db, "emma")
  rows = "Emma,A,Crime,080442957X,{each("Novels,2", "Others,1")}\nEmma,A,Crime,0141439580,Novels,1"
  expect add_rows(edit db.shop, rows) == ["2: It's already book 1 of Novels."]
  expect db.shop.isbns_of("emma") == [9780141439587] and not db.shop.is_listed("emma")
}

test "of look-alikes that an earlier release let in, a row means its ISBN's, or else the likeliest" {
  var db = State {}
  (straight, curly) = ("Ender's Game", "Ender’s Game")
  for title in [straight, curly] { sample.add_book(edit db, title) }
  rows = "{curly},A. Writer,Crime,0141439580,,\n{straight},A. Writer,Crime,0141439580,,"
  expect add_rows(edit db.shop, rows).is_empty() and db.shop.isbns_of(curly) == [9780141439587]

  sample.withdraw(edit db, curly)
  expect add_rows(edit db.shop, "{curly},A. Writer,Crime,080442957X,,").is_empty()
  expect db.shop.isbns_of(straight) == [9780804429573]
}

// ## A mistaken ISBN

test "a row with another book's ISBN doesn't put that book in its series" {
  var db = state_with("Dune,Frank Herbert,Science fiction,9780441172719,,")
  rows = """
    Wolf Hall,Hilary Mantel,Fiction,9780441172719,Cromwell,1
    Bring Up the Bodies,Hilary Mantel,Fiction,,Cromwell,2
    """

  expect counts(import_preview.of(db.shop, list_of(rows))) == (0, 0, 0, 2)
  expect add_rows(edit db.shop, rows)
    == ["2: Its ISBN belongs to Dune by Frank Herbert.", "3: Cromwell has no book 1."]
  expect not db.shop.places.has("dune")

  expect add_rows(edit db.shop, rows.replace("9780441172719", "")).is_empty()
  expect titles_in(db.shop, "cromwell") == ["Wolf Hall", "Bring Up the Bodies"]
}

test "an earlier row's ISBN only means its book if the title or the author looks alike" {
  var shop = Shop {}
  rows = """
    Emma,Jane Austen,Romance,9780141439587,,
    Kindred,Octavia E. Butler,Fiction,0141439580,,
    Emma (Penguin Classics),Jane Austen,Romance,9780141439587,,
    Emma,"Austen, Jane",Romance,9780141439587,,
    """

  for new_books in [1, 0] {
    expect counts(import_preview.of(shop, list_of(rows))) == (new_books, 0, 0, 1)
    expect add_rows(edit shop, rows) == ["3: Its ISBN belongs to Emma by Jane Austen."]
    expect shop.books.all().values().map(it => "{it.title} by {it.author}")
      == ["Emma by Jane Austen"]
  }
}

// ## Quotes and dashes

test "rows that differ in their quotes add one book, which isn't offered to one who loved it" {
  file = [
    "title,author,genre",
    `"The ""Genius""",Theodore Dreiser,Fiction`,
    "The „Genius“,Theodore Dreiser,Fiction",
    "The «Genius»,Theodore Dreiser,Fiction",
    "The ‘Genius’,Theodore Dreiser,Fiction",
  ].join("\n")

  var db = State {}
  expect add_all(edit db.shop, stock_list.read(file)).skipped.is_empty()
  expect db.shop.books.all().values().map(it => it.title) == [`The "Genius"`]
  sample.add_reader(edit db, "ann", "a 3, b 3, c 3, the-genius 5")
  expect first_screen(db, "ann").by_authors.is_empty()
}

test "a minus sign is a dash, but a space isn't" {
  shop = state_with("Catch-22,Joseph Heller,Fiction,,,").shop
  (between, new_books) = each(("\u{2212}", 0), ("\u{fe58}", 0), (" ", 1))
  list = list_of("Catch{between}22,Joseph Heller,Fiction,,,")
  expect counts(import_preview.of(shop, list)) == (new_books, 0, 0, 0)
}
