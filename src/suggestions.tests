import ./access { viewer_with_id }
import ./helpers/sample { add_reader, add_saga }
import ./state { State }

// Ann is an 80% match with anyone who has `close`, and a 65% match with anyone who has `near`.
const close = "a 5, b 4, c 1"
const near = "a 4, b 5, c 2"

fn shop_with_ann() -> State {
  var db = State {}
  add_reader(edit db, "ann", close)
  add_saga(edit db, "saga", ["one", "two", "three"])
  db
}

// Each line has a book, and then who loved what.
fn for_ann(db: State) -> List<Text> {
  ann = viewer_with_id(db, "ann")
  from_matches(db.shop, ann, matching.closest(db.shop, ann)).map(it => {
    "{it.book_id}: {it.votes.map(vote => "{vote.reader_id} {vote.loved_id}").join(", ")}"
  })
}

test "only what a close match loved, and shared, is suggested" {
  var db = shop_with_ann()
  add_reader(edit db, "bo", "{close}, dune 4, emma 3, kim 5 private")
  add_reader(edit db, "cy", "a 1, b 1, c 5, nana 5")
  add_reader(edit db, "di", "a 5, b 4, ulysses 5")
  expect for_ann(db) == ["dune: bo dune"]
}

test "more stars, closer matches and more of them all lift a book" {
  var db = shop_with_ann()
  add_reader(edit db, "bo", "{near}, ada 4, dune 5, emma 4")
  add_reader(edit db, "cy", "{close}, emma 4, kim 4, nana 5")

  // Their scores are 160, 145, 130, 80 and 65.
  expect for_ann(db)
    == ["nana: cy nana", "emma: cy emma, bo emma", "dune: bo dune", "kim: cy kim", "ada: bo ada"]
}

test "a match who disliked a book pulls it down" {
  var db = shop_with_ann()
  add_reader(edit db, "bo", "{near}, dune 1, kim 3")
  add_reader(edit db, "cy", "{close}, dune 5, emma 4, kim 5")
  expect for_ann(db) == ["kim: cy kim", "emma: cy emma", "dune: cy dune"]
}

test "a series is suggested once, and each match counts once for it" {
  var db = shop_with_ann()
  add_reader(edit db, "bo", "{close}, one 4, two 5, three 5")
  add_reader(edit db, "cy", "{near}, one 3, two 5, three 4")
  expect for_ann(db) == ["one: bo one, cy two"]
  add_reader(edit db, "ann", "{close}, one 4 private")
  expect for_ann(db) == ["two: bo two, cy two"]
}
