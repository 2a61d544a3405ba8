// What's proved of a reader's first screen, in terms of the saved rows. None of this runs, and it
// has its own copy of each number in NOTES.md.
import ./access { Viewer }
import ./for_you { AuthorOffer, ForYou, PickedOffer, Reason, Recommendation }
import ./loved_authors { author_of, has_nothing_new, is_loved }
import ./matching
import ./next_read { is_fit, stands_in_for }
import ./regulars
import ./shop { Shop }
import ./suggestions { backs }

pub spec fn are_kept(shop: Shop, me: Viewer, reply: ForYou) -> Bool {
  regulars.shows_closest(shop, me, reply.closest)
    and follow_matches(shop, me, reply.closest.map(it => it.id), reply.recommendations)
    and (if reply.recommendations.is_empty() {
      are_the_picks(shop, me, reply.picks)
    } else {
      reply.picks.is_empty()
    })
    and (reply.rated_count < 3) == matching.is_newcomer(shop, me)
    and (if matching.is_newcomer(shop, me) {
      reply.closest.is_empty()
        and are_the_picks(shop, me, reply.picks)
        and reply.by_authors.is_empty()
    } else {
      follow_authors(shop, me, books_above(reply), reply.by_authors)
    })
    and (books_above(reply) + books_in(reply.by_authors)).all_distinct(id => id)
}

spec fn books_above(reply: ForYou) -> [Text] {
  reply.recommendations.map(it => it.offer.book.id) + reply.picks.map(it => it.offer.book.id)
}

// ## Recommendations

// They're different books, which come from these matches alone, and none is missing.
pub spec fn follow_matches(
  shop: Shop,
  me: Viewer,
  match_ids: [Text],
  shown: [Recommendation],
) -> Bool {
  shown.size <= 20
    and shown.all_distinct(it => it.offer.book.id)
    and (every it in shown { is_explained(shop, me, it) })
    and (every it in shown {
      every given in it.reasons { match_ids.has(given.reader_id) }
    })
    and if shop.has_clear_order() {
      every reader_id in match_ids { is_heard(shop, me, reader_id, shown) }
    }
}

// Each book that this match loved is there in their name, or else the book that replaces it is.
// Only a full screen may leave one out.
pub spec fn is_heard(shop: Shop, me: Viewer, reader_id: Text, shown: [Recommendation]) -> Bool {
  every book_id: Text {
    if backs(shop, me, reader_id, book_id) {
      (shown.size == 20 or any it in shown { it.offer.book.id == book_id }) and every it in shown {
        if it.offer.book.id == book_id {
          any given in it.reasons { given.reader_id == reader_id }
        }
      }
    }
  }
}

pub spec fn is_explained(shop: Shop, me: Viewer, it: Recommendation) -> Bool {
  is_fit(shop, me, it.offer.book.id)
    and it.reasons.size > 0
    and every given in it.reasons { is_true_reason(shop, me, it.offer.book.id, given) }
}

// Someone else has shared their love of this book or a sequel, and the evidence is three different
// books that both have rated.
pub spec fn is_true_reason(shop: Shop, me: Viewer, book_id: Text, given: Reason) -> Bool {
  given.reader_id != me.id
    and given.name == (shop.names.row(given.reader_id) else "")
    and given.percent == matching.likeness(shop, me, given.reader_id)
    and given.stars >= 4
    and shop.ratings.row((given.reader_id, given.loved.id))?.stars == given.stars
    and shop.ratings.row((given.reader_id, given.loved.id))?.review == given.review
    and stands_in_for(shop, me, book_id, given.loved.id)
    and given.evidence.size == 3
    and regulars.are_in_common(shop, me, given.reader_id, given.evidence)
}

// ## Staff picks

// They're different books, and each pick that the reader hasn't rated is there, or else the book
// that replaces it is.
pub spec fn are_the_picks(shop: Shop, me: Viewer, shown: [PickedOffer]) -> Bool {
  shown.all_distinct(it => it.offer.book.id)
    and (every it in shown { is_true_pick(shop, me, it) })
    and if shop.has_clear_order() {
      every picked_id: Text {
        every id: Text {
          if shop.picks.row(picked_id) is not none and stands_in_for(shop, me, id, picked_id) {
            has_offer(shown, id)
          }
        }
      }
    }
}

pub spec fn has_offer(shown: [PickedOffer], book_id: Text) -> Bool {
  any it in shown { it.offer.book.id == book_id }
}

// A bookseller picked this book or a sequel, and the card has their name and their words.
pub spec fn is_true_pick(shop: Shop, me: Viewer, it: PickedOffer) -> Bool {
  stands_in_for(shop, me, it.offer.book.id, it.picked.id)
    and shop.picks.row(it.picked.id) is some(pick)
    and it.card.note == pick.note
    and it.card.bookseller == (shop.names.row(pick.bookseller_id) else "")
}

// ## More by loved authors

// They're new to the screen, each is for a different author, and only a full section may leave out
// an author who has something to offer.
pub spec fn follow_authors(shop: Shop, me: Viewer, above: [Text], shown: [AuthorOffer]) -> Bool {
  shown.size <= 6
    and shown.all_distinct(it => it.offer.book.id)
    and (every i in 0..shown.size {
      every j in 0..i {
        author_of(shop, shown[i].loved.id) != author_of(shop, shown[j].loved.id)
      }
    })
    and (every it in shown {
      is_by_loved_author(shop, me, it) and not above.has(it.offer.book.id)
    })
    and if shop.has_clear_order() and shown.size < 6 {
      every loved_id: Text {
        if is_loved(shop, me, loved_id) and author_of(shop, loved_id) is some(author) {
          (any it in shown { author_of(shop, it.loved.id) == author })
            or has_nothing_new(shop, me, author, above + books_in(shown))
        }
      }
    }
}

pub spec fn books_in(shown: [AuthorOffer]) -> [Text] { shown.map(it => it.offer.book.id) }

// The reader gave the reason these stars. Its author wrote the book, or else the sequel that's
// named.
pub spec fn is_by_loved_author(shop: Shop, me: Viewer, it: AuthorOffer) -> Bool {
  theirs_id = it.sequel?.id else it.offer.book.id
  it.stars >= 4
    and matching.my_stars(shop, me, it.loved.id) == it.stars
    and shop.books.row(it.loved.id)?.title == it.loved.title
    and author_of(shop, theirs_id) == author_of(shop, it.loved.id)
    and stands_in_for(shop, me, it.offer.book.id, theirs_id)
}
