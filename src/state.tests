// These tests break each rule on purpose. The mutations never do, so nothing else would notice if a
// rule were weakened or removed.
import ./helpers/sample { add_rows }
import ./notebook { Note }
import ./shop { Book, Edition, Pick, Place, Rating, Series }

fn novel(title: Str) -> Book {
  Book { title, author: "Someone", genre: :fiction, blurb: "" }
}

const praise = Rating { stars: 5, review: "Wonderful.", at: Moment.epoch() }

const sams_pick = Pick { bookseller_id: "sam", note: "Read it.", at: Moment.epoch() }

const emmas_isbn = 9780141439587

fn rate_privately(edit db: State, reader_id: Str, book_id: Str) {
  access.set_note(edit db, reader_id, book_id, Note.rated(praise))
}

// Dune is the only book in the series "sands". Ann has rated it privately, and Emma openly. Two
// readers have the same name, as an earlier release allowed.
fn sample_state() -> State {
  var sample = State {}
  for id in ["cy", "cy-2"] { sample.shop.names.insert(id, "Cy Lee") }
  for id in ["emma", "dune"] { sample.shop.books.insert(id, novel(id)) }
  sample.shop.editions.insert(emmas_isbn, Edition { book_id: "emma" })
  sample.shop.series.insert("sands", Series { name: "Sands" })
  sample.shop.places.insert("dune", Place { series_id: "sands", number: 1 })
  sample.shop.ratings.insert(("ann", "emma"), praise)
  rate_privately(edit sample, "ann", "dune")
  sample
}

// Returns the name of the rule that this edit breaks, if any. Sam is the only bookseller.
fn broken_by(user_id: Str, make_edit: fn(edit State)) -> Text? {
  broken_from(sample_state(), user_id, make_edit)
}

fn broken_from(before: State, user_id: Str, make_edit: fn(edit State)) -> Text? {
  role: Role = if user_id == "sam" { :staff } else { :member }
  var after = copy before, tx = saved_state.fake_tx(user_id, Moment.epoch(), role.rank())
  make_edit(edit after)
  saved_state.run_rules(before, after, edit tx)
  tx.broken_rule.map(rule => "{rule.text()}")
}

test "only a bookseller sets someone else's name" {
  expect broken_by(each("ann", "sam"), db => db.shop.names.put("ann", "Ann")) is none
  expect broken_by("bo", db => db.shop.names.put("ann", "Ann"))
    == "only a bookseller sets someone else's name"
}

test "nobody takes a name that looks like another's" {
  rule = "nobody takes a name that looks like another's"
  expect broken_by(each("ann", "sam"), db => db.shop.names.put("ann", "cy  lee")) == rule
  expect broken_by("cy", db => db.shop.names.put("cy", "CY LEE")) == rule
  expect broken_by("cy", db => db.shop.names.put("cy", each("Cy Lee", "Cy B. Lee"))) is none
}

test "only a bookseller changes the catalog" {
  id = each("emma", "new")
  expect broken_by("sam", db => db.shop.books.put(id, novel("Kim"))) is none
  expect broken_by("ann", db => db.shop.books.put(id, novel("Kim")))
    == "only a bookseller changes the catalog"
}

test "a book is never deleted" {
  expect broken_by("sam", db => db.shop.books.remove("emma")) == "a book is never deleted"
}

test "the catalog doesn't grow past 100,000 books, though a larger one keeps them all" {
  set_time_limit(2m)
  var db = State {}
  for number in 1..100_000 { db.shop.books.insert("{number}", novel("{number}")) }
  rule = "the catalog doesn't grow past 100,000 books"
  for (id, broken) in [("last", none), ("over", some(rule)), ("far over", some(rule))] {
    expect broken_from(db, "sam", after => after.shop.books.insert(id, novel(id))) == broken
    db.shop.books.insert(id, novel(id))
  }

  expect broken_from(db, "sam", after => after.shop.books.put("last", withdrawn)) is none

  // An import that adds no book is still allowed.
  expect add_rows(edit db.shop, "Last,Someone,Crime,0141439580,Saga,1").is_empty()
  expect add_rows(edit db.shop, "Emma,Someone,Crime,,,") fails e
    and e.message.ends_with("It has 100,002, and this would add 1.")
}

test "no book or series takes another's name" {
  (rule, id) = ("no book or series takes another's name", each("dune", "new"))
  expect broken_by("sam", db => db.shop.books.put("emma", novel("EMMA"))) is none
  expect broken_by("sam", db => db.shop.books.put(id, novel("EMMA"))) == rule
  expect broken_by("sam", db => db.shop.series.put("sands", Series { name: "SANDS" })) is none
  expect broken_by("sam", db => db.shop.series.put("new", Series { name: "SANDS" })) == rule
}

test "a name, a title or an author has something visible in it" {
  rule = "a name, a title or an author has something visible in it"
  (blank, id) = (each("\u{200e}", "\u{2800}\u{0}"), each("dune", "new"))
  expect broken_by("ann", db => db.shop.names.put("ann", blank)) == rule
  expect broken_by("sam", db => db.shop.books.put(id, novel(blank))) == rule
  expect broken_by("sam", db => db.shop.books.put(id, Book { ..novel("Kim"), author: blank }))
    == rule
  expect broken_by("sam", db => db.shop.series.put("sands", Series { name: blank })) == rule
}

test "only a bookseller changes an ISBN, which has one book in the catalog" {
  (free, dune) = (9780804429573, Edition { book_id: "dune" })
  expect broken_by("sam", db => db.shop.editions.put(free, dune)) is none
  expect broken_by("sam", db => db.shop.editions.remove(emmas_isbn)) is none
  expect broken_by("ann", db => db.shop.editions.remove(emmas_isbn))
    == "only a bookseller changes the catalog"
  expect broken_by("sam", db => db.shop.editions.put(emmas_isbn, dune))
    == "no book takes another's ISBN"
  expect broken_by("sam", db => db.shop.editions.put(free, Edition { book_id: "no" }))
    == "an ISBN's book is in the catalog"
}

test "only a bookseller changes a series or a staff pick" {
  rule = "only a bookseller changes the catalog"
  expect broken_by("sam", db => db.shop.places.remove("dune")) is none
  expect broken_by("ann", db => db.shop.places.remove("dune")) == rule
  expect broken_by("ann", db => db.shop.picks.put("emma", sams_pick)) == rule
  expect broken_by("ann", db => db.shop.series.put("sands", Series { name: "Worms" })) == rule
}

test "a book's series exists" {
  rule = "a book's series exists"
  expect broken_by("sam", db => db.shop.series.remove("sands")) == rule
  expect broken_by("sam", db => db.shop.places.put("emma", Place { series_id: "no", number: 1 }))
    == rule
}

const withdrawn = Book { ..novel("Gone"), is_withdrawn: true }

const second_place = Place { series_id: "sands", number: 2 }

test "a staff pick is listed" {
  rule = "a staff pick is listed"
  expect broken_by("sam", db => db.shop.books.put("emma", withdrawn)) is none
  expect broken_by("sam", db => db.shop.picks.put("no", sams_pick)) == rule
  expect broken_by("sam", db => {
    db.shop.picks.put("emma", sams_pick)
    db.shop.books.put("emma", withdrawn)
  }) == rule
}

test "a book in a series is in the catalog" {
  expect broken_by("sam", db => db.shop.places.put("no", second_place))
    == "a book in a series is in the catalog"
}

test "a withdrawn book can stay and move in its series, but isn't added to one" {
  expect broken_by("sam", db => withdraw_into_second_place(edit db, "dune")) is none
  expect broken_by("sam", db => withdraw_into_second_place(edit db, "emma"))
    == "a withdrawn book isn't added to a series"
}

fn withdraw_into_second_place(edit db: State, book_id: Str) {
  db.shop.books.put(book_id, withdrawn)
  db.shop.places.put(book_id, second_place)
}

test "a shared rating's book is in the catalog" {
  expect broken_by("bo", db => db.shop.ratings.put(("bo", "emma"), praise)) is none
  expect broken_by("bo", db => db.shop.ratings.put(("bo", "no"), praise))
    == "a shared rating's book is in the catalog"
}

test "only its owner changes a rating" {
  rule = "only its owner changes a rating, though a bookseller may take down its words"
  (other, taken_down) = (each("bo", "sam"), Rating { ..praise, review: "", is_taken_down: true })
  expect broken_by("sam", db => db.shop.ratings.put(("ann", "emma"), taken_down)) is none
  expect broken_by("bo", db => db.shop.ratings.put(("ann", "emma"), taken_down)) == rule
  expect broken_by("ann", db => db.shop.ratings.remove(("ann", "emma"))) is none
  expect broken_by(other, db => db.shop.ratings.remove(("ann", "emma"))) == rule
  expect broken_by(other, db => db.shop.ratings.put(("cy", "emma"), praise)) == rule
  expect broken_by(other, db => db.shop.ratings.put(("ann", "emma"), Rating {
    ..taken_down,
    stars: 1,
  })) == rule
}

test "a rating is set aside only as it was, and only if its owner is disabled" {
  expect broken_by(each("ann", "sam"), db => disabled_accounts.set_ratings_aside(edit db, "ann"))
    == "a rating is set aside just while its owner is disabled"
  expect broken_by("sam", db => {
    db.shop.ratings.put(("ann", "emma"), Rating { ..praise, stars: 1 })
    disabled_accounts.set_ratings_aside(edit db, "ann")
  }) == "only its owner changes a rating, though a bookseller may take down its words"
}

test "only its owner changes a notebook" {
  rule = "only its owner changes a notebook"
  expect broken_by("bo", db => rate_privately(edit db, "bo", "emma")) is none
  expect broken_by("bo", db => rate_privately(edit db, "cy", "emma")) == rule
  expect broken_by("bo", db => db.old_notebooks.put("ann", Private("ann", Notebook {}))) == rule
  expect broken_by(each("bo", "sam"), db => access.set_note(edit db, "ann", "dune", none)) == rule
}

test "a private rating isn't shared too" {
  rule = "a private rating isn't shared too"
  expect broken_by("ann", db => db.shop.ratings.put(("ann", "dune"), praise)) == rule
  expect broken_by("ann", db => rate_privately(edit db, "ann", "emma")) == rule
}
