// Finds the books that the staff picks offer a reader. picks.stet is how booksellers mark them.
import ./access { Viewer }
import ./next_read { stands_in_for }
import ./shop { Shop }

// `book_id` is what to recommend. That's `picked_id`, or else an earlier book of its series.
pub data Choice { book_id: Text, picked_id: Text }

// The newest come first. If several picks lead to the same book, it's offered once, for its own
// pick if it has one.
pub fn choices(shop: Shop, me: Viewer) -> List<Choice> {
  claim every choice in result { comes_from_pick(shop, me, choice) }
  claim result.all_distinct(it => it.book_id)
  claim if shop.has_clear_order() {
    every picked_id: Text {
      every id: Text {
        if shop.picks.row(picked_id) is not none and stands_in_for(shop, me, id, picked_id) {
          is_chosen(result, id)
        }
      }
    }
  }

  var found = List<Choice>()
  newest_first = shop.picks.all().to_list().sorted_by(((_, pick)) => -pick.at.ms())
  prove every id: Text {
    if shop.picks.row(id) is not none {
      any row in newest_first { row.0 == id }
    }
  }

  for at, (picked_id, _) in newest_first {
    invariant if shop.has_clear_order() {
      every done in newest_first[..at] {
        every id: Text {
          if stands_in_for(shop, me, id, done.0) {
            is_chosen(found, id) or (id != done.0 and shop.picks.row(id) is not none)
          }
        }
      }
    }

    book_id = next_read.in_place_of(shop, me, picked_id) else continue
    if book_id != picked_id and shop.picks.has(book_id) { continue }
    if not found.any(it => it.book_id == book_id) { found.push(Choice { book_id, picked_id }) }
  }

  found
}

// ## The rules, in terms of the saved rows alone

// The book may be recommended, and a bookseller picked it or a sequel.
pub spec fn comes_from_pick(shop: Shop, me: Viewer, choice: Choice) -> Bool {
  shop.picks.row(choice.picked_id) is not none
    and stands_in_for(shop, me, choice.book_id, choice.picked_id)
}

spec fn is_chosen(all: [Choice], book_id: Text) -> Bool {
  any choice in all { choice.book_id == book_id }
}
