// A reader's first screen, which has the books that are recommended to them.
import server/backend { User }
import ./access { Viewer }
import ./catalog { Jacket, jacket }
import ./matching
import ./next_read { is_fit }
import ./notebook { Mark }
import ./picks { ShelfCard }
import ./shop { Shop }
import ./state { State }

pub data SeriesPlace { name: Text, number: Int }

// A book that's being recommended.
pub data Offer { book: Jacket, series: SeriesPlace?, mark: Mark? }

// `picked` is the book that the bookseller chose, which may be a sequel to the one that's offered.
pub data PickedOffer { offer: Offer, picked: Jacket, card: ShelfCard }

pub data ForYou { rated_count: Int, picks: List<PickedOffer> }

export query page(user: User, db: State) -> ForYou {
  spec me = access.viewer(db, user)
  claim if succeeds {
    every it in result.picks { is_fit(db.shop, me, it.offer.book.id) }
  }

  page_for(db.shop, access.viewer(db, user))
}

fn page_for(shop: Shop, me: Viewer) -> ForYou {
  ForYou { rated_count: matching.own_stars(shop, me).size, picks: staff_picks(shop, me) }
}

fn offer(shop: Shop, me: Viewer, book_id: Text) -> Offer {
  claim if succeeds { result.book.id == book_id }

  series = shop.places.get(book_id).map(place => {
    SeriesPlace { name: shop.series.get(place.series_id)?.name else "", number: place.number }
  })

  Offer { book: jacket(shop, book_id), series, mark: me.notebook.marks.get(book_id) }
}

// The newest come first. If several picks lead to the same book, it's offered once, with its own
// note if it has one.
fn staff_picks(shop: Shop, me: Viewer) -> List<PickedOffer> {
  claim if succeeds {
    every it in result { is_fit(shop, me, it.offer.book.id) }
  }

  var offers = List<PickedOffer>()
  for (picked_id, _) in shop.picks.all().to_list().sorted_by(((_, pick)) => -pick.at.ms()) {
    id = next_read.in_place_of(shop, me, picked_id) else continue
    if (id != picked_id and shop.picks.has(id)) or offers.any(it => it.offer.book.id == id) {
      continue
    }

    card = picks.card_for(shop, picked_id) else never
    offers.push(PickedOffer { offer: offer(shop, me, id), picked: jacket(shop, picked_id), card })
  }

  offers
}
