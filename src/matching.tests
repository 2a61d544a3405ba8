import ./access { viewer_with_id }
import ./helpers/sample { add_reader }
import ./state { State }

fn matches_of(db: State, id: Str) -> List<Text> {
  closest(db.shop, viewer_with_id(db, id)).map(it => "{it.reader_id} {it.percent}")
}

test "the closest come first, without small overlaps or distant tastes" {
  var db = State {}
  add_reader(edit db, "ann", "a 5, b 4, c 1, d 2")
  add_reader(edit db, "bo", "a 4, b 5, c 2")       // Just close enough.
  add_reader(edit db, "cy", "a 5, b 4, e 5, f 5")  // Only two in common.
  add_reader(edit db, "di", "a 5, b 4, c 1, d 2")
  add_reader(edit db, "ed", "a 5, b 5, c 2, d 4")  // 62%
  expect matches_of(db, "ann") == ["di 83", "bo 65"]
}

test "a private rating counts for its owner, and for nobody else" {
  var db = State {}
  add_reader(edit db, "ann", "a 5, b 4, c 1 private")
  add_reader(edit db, "bo", "a 5, b 4, c 1")
  expect matches_of(db, "ann") == ["bo 80"] and matches_of(db, "bo").is_empty()
}

test "only eight are kept, and a tie goes to the larger overlap" {
  var db = State {}
  add_reader(edit db, "ann", "a 5, b 5, c 5, d 5, e 5")
  for number in 1..=9 { add_reader(edit db, "r{number}", "a 5, b 5, c 4") }
  add_reader(edit db, "zed", "a 5, b 5, c 4, d 4")
  expect matches_of(db, "ann").size == 8
  expect matches_of(db, "ann")[..2] == ["zed 75", "r1 75"]
}

// No change can save this, but the minimum overlap doesn't depend on that.
test "a book that's rated both privately and openly would count once" {
  var db = State {}
  add_reader(edit db, "ann", "a 5, b 4, b 4 private")
  add_reader(edit db, "bo", "a 5, b 4, c 1")
  expect matches_of(db, "ann").is_empty()
}
