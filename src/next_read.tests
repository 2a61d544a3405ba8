import ./access { viewer_with_id }
import ./helpers/sample { add_book, add_mark, add_reader, add_saga, withdraw }
import ./state { State }

// The series runs z, y, x, w, against the order of its ids.
fn shop_where_ann_has(ratings: Str) -> State {
  var db = State {}
  add_saga(edit db, "saga", ["z", "y", "x", "w"])
  add_saga(edit db, "other", ["a", "b"])
  add_book(edit db, "emma")
  add_reader(edit db, "bo", "z 5, y 5, x 5, emma 5")
  add_reader(edit db, "ann", ratings)
  db
}

fn offer_for(db: State, book_id: Text) -> Text? {
  in_place_of(db.shop, viewer_with_id(db, "ann"), book_id)
}

test "a rated book is never offered" {
  expect offer_for(shop_where_ann_has(""), "emma") == "emma"
  expect offer_for(shop_where_ann_has(each("emma 1", "emma 5 private")), "emma") is none
}

test "a later book gives way to the first that's unrated" {
  expect offer_for(shop_where_ann_has(""), "x") == "z"
  expect offer_for(shop_where_ann_has(each("z 5", "z 1 private")), "x") == "y"
  expect offer_for(shop_where_ann_has("z 5, y 3"), "x") == "x"
}

test "someone who read a series out of order is sent to the first gap" {
  expect offer_for(shop_where_ann_has("y 5"), "w") == "z"
  expect offer_for(shop_where_ann_has("z 5, x 5"), "w") == "y"
  expect offer_for(shop_where_ann_has("x 5"), "x") is none
}

test "turning down a book holds back the rest of its series" {
  var db = shop_where_ann_has("")
  add_mark(edit db, "ann", "z", :passed)
  expect offer_for(db, each("z", "x")) is none and offer_for(db, "b") == "a"
}

test "a withdrawn book isn't offered" {
  var db = shop_where_ann_has("")
  withdraw(edit db, "emma")
  expect offer_for(db, "emma") is none
}
