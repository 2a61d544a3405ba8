// What's proved of a reader's first screen, in terms of the saved rows. None of this runs, and it
// has its own copy of each number in NOTES.md.
import ./access { Viewer }
import ./for_you { ForYou, PickedOffer, Reason, Recommendation }
import ./matching
import ./next_read { is_fit, stands_in_for }
import ./regulars
import ./shop { Shop }
import ./suggestions { backs }

pub spec fn are_kept(shop: Shop, me: Viewer, reply: ForYou) -> Bool {
  regulars.shows_closest(shop, me, reply.closest)
    and follow_matches(shop, me, reply.closest.map(it => it.id), reply.recommendations)
    and (if reply.recommendations.is_empty() {
      are_the_picks(shop, me, reply.picks)
    } else {
      reply.picks.is_empty()
    })
    and (reply.rated_count < 3) == matching.is_newcomer(shop, me)
    and if matching.is_newcomer(shop, me) {
      reply.closest.is_empty() and are_the_picks(shop, me, reply.picks)
    }
}

// ## Recommendations

// They're different books, which come from these matches alone, and none is missing.
pub spec fn follow_matches(
  shop: Shop,
  me: Viewer,
  match_ids: [Text],
  shown: [Recommendation],
) -> Bool {
  shown.size <= 20
    and shown.all_distinct(it => it.offer.book.id)
    and (every it in shown { is_explained(shop, me, it) })
    and (every it in shown {
      every given in it.reasons { match_ids.has(given.reader_id) }
    })
    and if shop.has_clear_order() {
      every reader_id in match_ids { is_heard(shop, me, reader_id, shown) }
    }
}

// Each book that this match loved is there in their name, or else the book that replaces it is.
// Only a full screen may leave one out.
pub spec fn is_heard(shop: Shop, me: Viewer, reader_id: Text, shown: [Recommendation]) -> Bool {
  every book_id: Text {
    if backs(shop, me, reader_id, book_id) {
      (shown.size == 20 or any it in shown { it.offer.book.id == book_id }) and every it in shown {
        if it.offer.book.id == book_id {
          any given in it.reasons { given.reader_id == reader_id }
        }
      }
    }
  }
}

pub spec fn is_explained(shop: Shop, me: Viewer, it: Recommendation) -> Bool {
  is_fit(shop, me, it.offer.book.id)
    and it.reasons.size > 0
    and every given in it.reasons { is_true_reason(shop, me, it.offer.book.id, given) }
}

// Someone else has shared their love of this book or a sequel, and the evidence is three different
// books that both have rated.
pub spec fn is_true_reason(shop: Shop, me: Viewer, book_id: Text, given: Reason) -> Bool {
  given.reader_id != me.id
    and given.name == (shop.names.row(given.reader_id) else "")
    and given.percent == matching.likeness(shop, me, given.reader_id)
    and given.stars >= 4
    and shop.ratings.row((given.reader_id, given.loved.id))?.stars == given.stars
    and shop.ratings.row((given.reader_id, given.loved.id))?.review == given.review
    and stands_in_for(shop, me, book_id, given.loved.id)
    and given.evidence.size == 3
    and regulars.are_in_common(shop, me, given.reader_id, given.evidence)
}

// ## Staff picks

// They're different books, and each pick that the reader hasn't rated is there, or else the book
// that replaces it is.
pub spec fn are_the_picks(shop: Shop, me: Viewer, shown: [PickedOffer]) -> Bool {
  shown.all_distinct(it => it.offer.book.id)
    and (every it in shown { is_true_pick(shop, me, it) })
    and if shop.has_clear_order() {
      every picked_id: Text {
        every id: Text {
          if shop.picks.row(picked_id) is not none and stands_in_for(shop, me, id, picked_id) {
            has_offer(shown, id)
          }
        }
      }
    }
}

pub spec fn has_offer(shown: [PickedOffer], book_id: Text) -> Bool {
  any it in shown { it.offer.book.id == book_id }
}

// A bookseller picked this book or a sequel, and the card has their name and their words.
pub spec fn is_true_pick(shop: Shop, me: Viewer, it: PickedOffer) -> Bool {
  stands_in_for(shop, me, it.offer.book.id, it.picked.id)
    and shop.picks.row(it.picked.id) is some(pick)
    and it.card.note == pick.note
    and it.card.bookseller == (shop.names.row(pick.bookseller_id) else "")
}
