// How booksellers mark their staff picks.
import calls { Edit, Seen }
import server/backend { Now, Staff }
import ../share/direction { isolated }
import ./shop { Pick, PickNote, Shop }
import ./state { State }

// The card that a bookseller tucks under a book.
pub data ShelfCard { note: PickNote, bookseller: Text }

pub fn card_for(shop: Shop, book_id: Str) -> ShelfCard? {
  pick = try shop.picks.get(book_id)
  ShelfCard { note: pick.note, bookseller: shop.name_of(pick.bookseller_id) }
}

// Makes a book a staff pick, or rewrites its note. Whoever wrote the words signs them.
export mutation save(
  staff: Staff,
  edit db: State,
  now: Now,
  book_id: Text,
  change: Edit<PickNote?>,
) -> PickNote? {
  book = db.shop.book(book_id)
  if book.is_withdrawn {
    fail calls.invalid("{isolated(book.title)} has been withdrawn.")
  }

  saved = db.shop.picks.get(book_id)?.note
  note = change.over(saved) else fail calls.invalid("Say why you picked it.")
  if saved != note {
    db.shop.picks.put(book_id, Pick { bookseller_id: staff.id, note, at: now })
  }

  note
}

export mutation remove(_: Staff, edit db: State, book_id: Text, seen: Seen<ShelfCard?>) {
  seen.check_unchanged(card_for(db.shop, book_id) else return)
  db.shop.picks.remove(book_id)
}
