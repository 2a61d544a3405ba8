// A reader's own ratings. A shared one is a row in the shop, and a private one is in their
// notebook.
import calls { Edit, Seen }
import server/backend { Now, User }
import ./access { Viewer }
import ./notebook { Note }
import ./shop { Rating, Review, Shop, Stars }
import ./state { State }

// A rating, as its owner sees it and changes it.
pub data Opinion { stars: Stars, review: Review = "", is_private: Bool }

fn Opinion.new(rating: Rating, is_private: Bool) -> Opinion {
  Opinion { stars: rating.stars, review: rating.review, is_private }
}

fn opinion_from(private: Rating?, shared: Rating?) -> Opinion? {
  if private is some(rating) { Opinion(rating, true) } else { Opinion(try shared, false) }
}

pub fn opinion_of(shop: Shop, me: Viewer, book_id: Str) -> Opinion? {
  opinion_from(me.notebook.ratings.get(book_id), shop.ratings.get((me.id, book_id)))
}

// The same, without reading the rest of the notebook.
pub fn saved_opinion(db: State, user: User, book_id: Str) -> Opinion? {
  opinion_from(
    access.own_note(db, user, book_id)?.rating(),
    db.shop.ratings.get((user.id, book_id)),
  )
}

export query mine(user: User, db: State, book_id: Text) -> Opinion? {
  // The form begins from this, so a private rating that was shown as shared would be published.
  claim succeeds and result == opinion_in_rows(db, user.id, book_id)

  saved_opinion(db, user, book_id)
}

// This takes an Edit so that a form left open on one device can't publish a rating that has since
// been made private on another.
export mutation save(
  user: User,
  edit db: State,
  now: Now,
  book_id: Text,
  change: Edit<Opinion?>,
) -> Opinion? {
  // It saves what was asked for, whenever the book exists and the form is up to date.
  spec asked = asked_for(old db, user, book_id, change)
  claim succeeds == ((old db).shop.books.row(book_id) is not none and asked is not none)
  claim if succeeds { result == asked }

  // Rating a book privately leaves no trace in what others can see.
  spec was_shared = (old db).shop.ratings.row((user.id, book_id)) is not none
  claim if succeeds and result?.is_private == true and not was_shared {
    identical(db.shop, (old db).shop)
  }

  claim if succeeds { is_all_that_changed(db, old db, user.id, book_id) }
  claim if succeeds and (old db).has_one_rating_each() {
    result is some(opinion) and is_saved_as(db, user.id, book_id, opinion)
  }

  _ = db.shop.book(book_id)
  saved = saved_opinion(db, user, book_id)
  opinion = change.over(saved) else fail calls.invalid("Choose from one to five stars.")
  if saved == opinion { return opinion }

  rating = Rating { stars: opinion.stars, review: opinion.review, at: now }
  forget(edit db, user, book_id)
  if opinion.is_private {
    access.set_note(edit db, user.id, book_id, Note.rated(rating))
  } else {
    db.shop.ratings.put((user.id, book_id), rating)
  }

  opinion
}

export mutation remove(user: User, edit db: State, book_id: Text, seen: Seen<Opinion?>) {
  claim if seen.value == opinion_in_rows(old db, user.id, book_id) { succeeds }
  claim if succeeds {
    is_unrated(db, user.id, book_id) and is_all_that_changed(db, old db, user.id, book_id)
  }

  // Removing a private rating leaves no trace either.
  claim if (old db).shop.ratings.row((user.id, book_id)) is none {
    identical(db.shop, (old db).shop)
  }

  saved = saved_opinion(db, user, book_id) else return
  seen.check_unchanged(saved)
  forget(edit db, user, book_id)
}

// Removes all that the reader has said of a book, which includes wanting to read it.
fn forget(edit db: State, user: User, book_id: Text) {
  claim is_unrated(db, user.id, book_id) and is_all_that_changed(db, old db, user.id, book_id)
  claim if (old db).shop.ratings.row((user.id, book_id)) is none {
    identical(db.shop, (old db).shop)
  }

  if db.shop.ratings.has((user.id, book_id)) { db.shop.ratings.remove((user.id, book_id)) }
  access.set_note(edit db, user.id, book_id, none)
}

// ## What's proved of the changes

spec fn opinion_in_rows(db: State, reader_id: Text, book_id: Text) -> Opinion? {
  private = db.private_rating(reader_id, book_id)
  rating = try (private else db.shop.ratings.row((reader_id, book_id)))
  Opinion { stars: rating.stars, review: rating.review, is_private: private is not none }
}

spec fn asked_for(db: State, user: User, book_id: Text, change: Edit<Opinion?>) -> Opinion? {
  if change.over(opinion_in_rows(db, user.id, book_id)) returns asked { asked } else { none }
}

// The rating has these stars and words. If it's private, the shop has no row for it, and the shop
// is all that others can read.
spec fn is_saved_as(db: State, reader_id: Text, book_id: Text, opinion: Opinion) -> Bool {
  (shared, private) =
    (db.shop.ratings.row((reader_id, book_id)), db.private_rating(reader_id, book_id))
  (kept, other) = if opinion.is_private { (private, shared) } else { (shared, private) }
  other is none and kept?.stars == opinion.stars and kept?.review == opinion.review
}

spec fn is_unrated(db: State, reader_id: Text, book_id: Text) -> Bool {
  db.shop.ratings.row((reader_id, book_id)) is none
    and db.private_rating(reader_id, book_id) is none
}

// Nothing else in the shop is different, and nor is any other private rating or mark.
pub spec fn is_all_that_changed(db: State, was: State, reader_id: Text, book_id: Text) -> Bool {
  identical(db.shop, Shop { ..was.shop, ratings: db.shop.ratings }) and every key: (Text, Text) {
    if key != (reader_id, book_id) {
      db.shop.ratings.row(key) == was.shop.ratings.row(key)
        and access.saved_note(db, key.0, key.1) == access.saved_note(was, key.0, key.1)
    }
  }
}
