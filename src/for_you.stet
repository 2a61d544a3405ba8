// A reader's first screen, which has the books that are recommended to them. Each section's books
// are chosen elsewhere, by suggestions, staff_picks or loved_authors.stet, and this makes their
// cards. promises.stet says what's proved of it.
import server/backend { User }
import ../share/taste_limits { max_recommendations, min_overlap }
import ./access { Viewer }
import ./catalog { Jacket, jacket }
import ./loved_authors { Lead }
import ./matching { Match }
import ./notebook { Mark }
import ./picks { ShelfCard }
import ./promises
import ./regulars { CommonBook, Kindred }
import ./shop { Shop, Stars }
import ./staff_picks { Choice }
import ./state { State }
import ./suggestions { Suggestion, Vote }

pub data SeriesPlace { name: Text, number: Int }

// A book that's being recommended.
pub data Offer { book: Jacket, series: SeriesPlace?, mark: Mark? }

// `picked` is the book that the bookseller chose, which may be a sequel to the one that's offered.
pub data PickedOffer { offer: Offer, picked: Jacket, card: ShelfCard }

// One match's reason. `loved` is the book that's offered, or a sequel to it.
pub data Reason {
  reader_id: Text,
  name: Text,
  percent: Int,
  loved: Jacket,
  stars: Int,
  review: Text,
  evidence: List<CommonBook>,
}

pub data Recommendation { offer: Offer, reasons: List<Reason> }

// The reader gave `loved` these stars, and the offer is by its author. If there's a `sequel`, it's
// that which is by the author, and the offer is someone else's book that comes before it.
pub data AuthorOffer { offer: Offer, loved: Jacket, stars: Stars, sequel: Jacket? }

// There are only `picks` while there are no `recommendations`.
pub data ForYou {
  rated_count: Int,
  closest: List<Kindred>,
  recommendations: List<Recommendation>,
  picks: List<PickedOffer>,
  by_authors: List<AuthorOffer>,
}

export query page(user: User, db: State) -> ForYou {
  claim if db.shop.is_valid() { succeeds }
  claim if succeeds { promises.are_kept(db.shop, access.viewer(db, user), result) }

  page_for(db.shop, access.viewer(db, user))
}

fn page_for(shop: Shop, me: Viewer) -> ForYou {
  claim if shop.is_valid() { succeeds }
  claim if succeeds { promises.are_kept(shop, me, result) }

  matches = matching.closest(shop, me)
  recommendations = recommended(shop, me, matches)
  picked: List<PickedOffer> = if recommendations.is_empty() {
    picked_by_staff(shop, me)
  } else {
    []
  }

  above = recommendations.map(it => copy it.offer.book.id) + picked.map(it => copy it.offer.book.id)
  rated_count = matching.own_stars(shop, me).size
  prove if matching.is_newcomer(shop, me) { matches.is_empty() and recommendations.is_empty() }
  prove above.all_distinct(id => id)
  ForYou {
    rated_count,
    closest: regulars.kindreds(shop, me, matches),
    recommendations,
    picks: picked,
    by_authors: if rated_count < min_overlap { [] } else { by_authors(shop, me, above) },
  }
}

fn offer(shop: Shop, me: Viewer, book_id: Text) -> Offer {
  claim succeeds == (shop.books.row(book_id) is not none)
  claim if succeeds { result.book.id == book_id }

  series = shop.places.get(book_id).map(place => {
    SeriesPlace { name: shop.series.get(place.series_id)?.name else "", number: place.number }
  })

  Offer { book: jacket(shop, book_id), series, mark: me.notebook.marks.get(book_id) }
}

// ## The matches' books

fn recommended(shop: Shop, me: Viewer, matches: [Match]) -> List<Recommendation> {
  proved require every found in matches { matching.is_true_match(shop, me, found) }
  claim if shop.is_valid() { succeeds }
  claim if succeeds {
    promises.follow_matches(shop, me, matches.map(found => found.reader_id), result)
  }

  best = suggestions.from_matches(shop, me, matches)
  top = best.first_items(max_recommendations)
  prove every it in top { suggestions.is_backed(shop, me, it) }
  shown = top.map(it => recommendation(shop, me, it))

  // These steps shorten a long search.
  prove every it in shown {
    every given in it.reasons {
      any found in matches { found.reader_id == given.reader_id }
    }
  }

  prove if shop.has_clear_order() {
    every found in matches { promises.is_heard(shop, me, found.reader_id, shown) }
  }

  shown
}

fn recommendation(shop: Shop, me: Viewer, suggestion: Suggestion) -> Recommendation {
  proved require suggestions.is_backed(shop, me, suggestion)
  claim if shop.is_valid() { succeeds }
  claim if succeeds {
    promises.is_explained(shop, me, result) and result.offer.book.id == suggestion.book_id
  }

  claim if succeeds {
    result.reasons.map(it => it.reader_id) == suggestion.votes.map(it => it.reader_id)
  }

  reasons = suggestion.votes.map(vote => reason(shop, me, vote))
  Recommendation { offer: offer(shop, me, suggestion.book_id), reasons }
}

fn reason(shop: Shop, me: Viewer, vote: Vote) -> Reason {
  proved require suggestions.is_honest(shop, me, vote)
  claim if shop.is_valid() { succeeds }
  claim if succeeds {
    promises.is_true_reason(shop, me, vote.book_id, result) and result.reader_id == vote.reader_id
  }

  Reason {
    reader_id: vote.reader_id,
    name: shop.name_of(vote.reader_id),
    percent: vote.percent,
    loved: jacket(shop, vote.loved_id),
    stars: vote.stars,
    review: shop.ratings.get((vote.reader_id, vote.loved_id))?.review else "",
    evidence: vote.evidence.map(pair => regulars.common_book(shop, me, pair)),
  }
}

// ## Staff picks

fn picked_by_staff(shop: Shop, me: Viewer) -> List<PickedOffer> {
  claim if shop.is_valid() { succeeds }
  claim if succeeds { promises.are_the_picks(shop, me, result) }

  staff_picks.choices(shop, me).map(choice => picked_offer(shop, me, choice))
}

fn picked_offer(shop: Shop, me: Viewer, choice: Choice) -> PickedOffer {
  proved require staff_picks.comes_from_pick(shop, me, choice)
  claim if shop.is_valid() { succeeds }
  claim if succeeds {
    promises.is_true_pick(shop, me, result) and result.offer.book.id == choice.book_id
  }

  PickedOffer {
    offer: offer(shop, me, choice.book_id),
    picked: jacket(shop, choice.picked_id),
    card: picks.card_for(shop, choice.picked_id) else never,
  }
}

// ## More by loved authors

// `above` has the books that are on the screen already.
fn by_authors(shop: Shop, me: Viewer, above: [Text]) -> List<AuthorOffer> {
  claim succeeds and promises.follow_authors(shop, me, above, result)

  leads = loved_authors.leads(shop, me, above)
  shown = leads.map(lead => author_offer(shop, me, lead))
  prove promises.books_in(shown) == leads.map(it => it.book_id)
  prove every i in 0..shown.size {
    loved_authors.author_of(shop, shown[i].loved.id) == leads[i].loved.author_key
  }

  prove every i in 0..shown.size {
    every j in 0..i { leads[i].loved.author_key != leads[j].loved.author_key }
  }

  shown
}

fn author_offer(shop: Shop, me: Viewer, lead: Lead) -> AuthorOffer {
  proved require loved_authors.comes_from_loved_author(shop, me, lead)
  claim succeeds and promises.is_by_loved_author(shop, me, result)
  claim if succeeds {
    result.offer.book.id == lead.book_id and result.loved.id == lead.loved.book_id
  }

  is_theirs = shop.book(lead.book_id).author_key() == lead.loved.author_key
  AuthorOffer {
    offer: offer(shop, me, lead.book_id),
    loved: jacket(shop, lead.loved.book_id),
    stars: lead.loved.stars,
    sequel: if is_theirs { none } else { jacket(shop, lead.theirs_id) },
  }
}
