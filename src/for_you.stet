// A reader's first screen, which has the books that are recommended to them.
import server/backend { User }
import ./access { Viewer }
import ./catalog { Jacket, jacket }
import ./matching
import ./next_read { is_fit }
import ./notebook { Mark }
import ./picks { ShelfCard }
import ./regulars { CommonBook, Kindred }
import ./shop { Shop }
import ./state { State }
import ./suggestions { Suggestion, Vote }

pub data SeriesPlace { name: Text, number: Int }

// A book that's being recommended.
pub data Offer { book: Jacket, series: SeriesPlace?, mark: Mark? }

// `picked` is the book that the bookseller chose, which may be a sequel to the one that's offered.
pub data PickedOffer { offer: Offer, picked: Jacket, card: ShelfCard }

// One match's reason. `loved` is the book that's offered, or a sequel to it.
pub data Reason {
  reader_id: Text,
  name: Text,
  percent: Int,
  loved: Jacket,
  stars: Int,
  review: Text,
  evidence: List<CommonBook>,
}

pub data Recommendation { offer: Offer, reasons: List<Reason> }

// There are only `picks` while there are no `recommendations`.
pub data ForYou {
  rated_count: Int,
  closest: List<Kindred>,
  recommendations: List<Recommendation>,
  picks: List<PickedOffer>,
}

const max_recommendations = 20

export query page(user: User, db: State) -> ForYou {
  claim if succeeds { keeps_promises(db.shop, access.viewer(db, user), result) }

  page_for(db.shop, access.viewer(db, user))
}

fn page_for(shop: Shop, me: Viewer) -> ForYou {
  claim if succeeds { keeps_promises(shop, me, result) }

  matches = matching.closest(shop, me)
  best = suggestions.from_matches(shop, me, matches)
  recommendations = best.first_items(max_recommendations).map(it => recommendation(shop, me, it))
  ForYou {
    rated_count: matching.own_stars(shop, me).size,
    closest: regulars.kindreds(shop, me, matches),
    picks: if recommendations.is_empty() { staff_picks(shop, me) } else { [] },
    recommendations,
  }
}

fn recommendation(shop: Shop, me: Viewer, suggestion: Suggestion) -> Recommendation {
  proved require suggestions.is_backed(shop, me, suggestion)
  claim if succeeds { is_explained(shop, me, result) }

  reasons = suggestion.votes.map(vote => reason(shop, me, vote))
  Recommendation { offer: offer(shop, me, suggestion.book_id), reasons }
}

fn reason(shop: Shop, me: Viewer, vote: Vote) -> Reason {
  proved require suggestions.is_honest(shop, me, vote)
  claim if succeeds { is_true_reason(shop, me, vote.book_id, result) }

  Reason {
    reader_id: vote.reader_id,
    name: shop.name_of(vote.reader_id),
    percent: vote.percent,
    loved: jacket(shop, vote.loved_id),
    stars: vote.stars,
    review: shop.ratings.get((vote.reader_id, vote.loved_id))?.review else "",
    evidence: vote.evidence.map(pair => regulars.common_book(shop, me, pair)),
  }
}

fn offer(shop: Shop, me: Viewer, book_id: Text) -> Offer {
  claim if succeeds { result.book.id == book_id }

  series = shop.places.get(book_id).map(place => {
    SeriesPlace { name: shop.series.get(place.series_id)?.name else "", number: place.number }
  })

  Offer { book: jacket(shop, book_id), series, mark: me.notebook.marks.get(book_id) }
}

// The newest come first. If several picks lead to the same book, it's offered once, with its own
// note if it has one.
fn staff_picks(shop: Shop, me: Viewer) -> List<PickedOffer> {
  claim if succeeds {
    every it in result { is_fit(shop, me, it.offer.book.id) }
  }

  var offers = List<PickedOffer>()
  for (picked_id, _) in shop.picks.all().to_list().sorted_by(((_, pick)) => -pick.at.ms()) {
    id = next_read.in_place_of(shop, me, picked_id) else continue
    if (id != picked_id and shop.picks.has(id)) or offers.any(it => it.offer.book.id == id) {
      continue
    }

    card = picks.card_for(shop, picked_id) else never
    offers.push(PickedOffer { offer: offer(shop, me, id), picked: jacket(shop, picked_id), card })
  }

  offers
}

// ## What's proved of the reply

spec fn keeps_promises(shop: Shop, me: Viewer, reply: ForYou) -> Bool {
  regulars.shows_closest(shop, me, reply.closest)
    and (every it in reply.picks { is_fit(shop, me, it.offer.book.id) })
    and every it in reply.recommendations { is_explained(shop, me, it) }
}

spec fn is_explained(shop: Shop, me: Viewer, it: Recommendation) -> Bool {
  is_fit(shop, me, it.offer.book.id)
    and it.reasons.size > 0
    and every given in it.reasons { is_true_reason(shop, me, it.offer.book.id, given) }
}

// Someone else has shared their love of this book or a sequel, and the evidence is three different
// books that both have rated.
spec fn is_true_reason(shop: Shop, me: Viewer, book_id: Text, given: Reason) -> Bool {
  given.reader_id != me.id
    and given.stars >= 4
    and shop.ratings.row((given.reader_id, given.loved.id))?.stars == given.stars
    and next_read.leads_to(shop, book_id, given.loved.id)
    and given.evidence.size == 3
    and regulars.are_in_common(shop, me, given.reader_id, given.evidence)
}
