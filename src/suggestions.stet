// Turns what a reader's closest matches loved into books to recommend, the best first.
import ../share/taste_limits { evidence_size, loved_stars }
import ./access { Viewer }
import ./matching { Match, is_true_pair }
import ./next_read { stands_in_for }
import ./shop { Shop }
import ./taste { Pair }

// One match's support for `book_id`. They loved that book or a later one in its series, which is
// `loved_id`. `evidence` has books that they and the reader have both rated.
pub data Vote {
  book_id: Text,
  reader_id: Text,
  percent: Int,
  loved_id: Text,
  stars: Int,
  evidence: List<Pair>,
}

// The closest match's vote comes first.
pub data Suggestion { book_id: Text, votes: List<Vote> }

const neutral_stars = 3

// `matches` are the reader's closest, in order.
pub fn from_matches(shop: Shop, me: Viewer, matches: [Match]) -> List<Suggestion> {
  proved require every found in matches { matching.is_true_match(shop, me, found) }
  claim every it in result { is_backed(shop, me, it) }
  claim every it in result {
    every vote in it.votes {
      any found in matches { found.reader_id == vote.reader_id }
    }
  }

  claim result.all_distinct(it => it.book_id)
  claim if shop.has_clear_order() {
    every found in matches {
      every id: Text {
        if backs(shop, me, found.reader_id, id) { credits(result, found.reader_id, id) }
      }
    }
  }

  votes = matches.flat_map(found => votes_of(shop, me, found))
  prove every vote in votes { is_honest(shop, me, vote) }
  prove if shop.has_clear_order() {
    every found in matches {
      every id: Text {
        if backs(shop, me, found.reader_id, id) {
          any vote in votes { vote.book_id == id and vote.reader_id == found.reader_id }
        }
      }
    }
  }

  all = by_book(votes)
  prove every vote in votes { credits(all, vote.reader_id, vote.book_id) }
  prove every it in all { is_backed(shop, me, it) }
  ranked = all.sorted_by(it => (-score(shop, matches, it), it.book_id[..]))
  prove every vote in votes { credits(ranked, vote.reader_id, vote.book_id) }
  ranked
}

// A match who loved several books of a series has one vote. It's for the very book if they loved
// that, and otherwise for the one that they rated highest.
fn votes_of(shop: Shop, me: Viewer, found: Match) -> List<Vote> {
  proved require matching.is_true_match(shop, me, found)
  claim every vote in result {
    is_honest(shop, me, vote) and vote.reader_id == found.reader_id
  }

  claim if shop.has_clear_order() {
    every id: Text {
      if backs(shop, me, found.reader_id, id) { has_vote_for(result, id) }
    }
  }

  rated = shop.ratings.all().under(found.reader_id).keys()
  prove every id: Text {
    if loves(shop, found.reader_id, id) { rated.has((found.reader_id, id)) }
  }

  votes = rated.filter_map(key => vote_for(shop, me, found, key.1))

  prove if shop.has_clear_order() {
    every key in rated {
      every id: Text {
        if loves(shop, found.reader_id, key.1) and stands_in_for(shop, me, id, key.1) {
          has_vote_for(votes, id)
        }
      }
    }
  }

  one_for_each_book(votes)
}

fn one_for_each_book(votes: [Vote]) -> List<Vote> {
  claim every vote in result { votes.has(vote) }
  claim every vote in votes { has_vote_for(result, vote.book_id) }

  by_book(votes).map(rivals => {
    rivals.votes.max_by(it => (it.loved_id == it.book_id, it.stars)) else never
  })
}

fn vote_for(shop: Shop, me: Viewer, found: Match, loved_id: Text) -> Vote? {
  proved require matching.is_true_match(shop, me, found)
  claim if result is some(vote) {
    is_honest(shop, me, vote) and vote.reader_id == found.reader_id
  }

  claim if shop.has_clear_order() and loves(shop, found.reader_id, loved_id) {
    every id: Text {
      if stands_in_for(shop, me, id, loved_id) { result?.book_id == id }
    }
  }

  stars = (try shop.ratings.get((found.reader_id, loved_id))).stars
  if stars < loved_stars { return none }
  Vote {
    book_id: try next_read.in_place_of(shop, me, loved_id),
    reader_id: found.reader_id,
    percent: found.percent,
    loved_id,
    stars,
    evidence: found.pairs.first_items(evidence_size),
  }
}

fn by_book(votes: [Vote]) -> List<Suggestion> {
  claim every it in result {
    it.votes.size > 0 and every vote in it.votes { votes.has(vote) and vote.book_id == it.book_id }
  }

  claim result.all_distinct(it => it.book_id)
  claim every vote in votes {
    any it in result { it.book_id == vote.book_id and it.votes.has(vote) }
  }

  votes
    .group_by(vote => copy vote.book_id)
    .map((book_id, group) => Suggestion { book_id, votes: group })
}

// Each match pulls a book up or down by their stars, and the closer they are, the harder.
fn score(shop: Shop, matches: [Match], suggestion: Suggestion) -> Int {
  praise = suggestion.votes.sum(vote => vote.percent * (vote.stars - neutral_stars))
  blame = matches.sum(found => {
    stars = shop.ratings.get((found.reader_id, suggestion.book_id))?.stars else return 0
    found.percent * max(0, neutral_stars - stars)
  })

  praise - blame
}

// ## The rules, in terms of the saved rows alone

// Whether this reader has shared their love of the book, or of a sequel that it stands in for.
pub spec fn backs(shop: Shop, me: Viewer, reader_id: Text, book_id: Text) -> Bool {
  opaque

  any loved_id: Text {
    loves(shop, reader_id, loved_id) and stands_in_for(shop, me, book_id, loved_id)
  }
}

spec fn loves(shop: Shop, reader_id: Text, book_id: Text) -> Bool {
  shop.ratings.row((reader_id, book_id)) is some(rating) and rating.stars >= 4
}

spec fn has_vote_for(votes: [Vote], book_id: Text) -> Bool {
  any vote in votes { vote.book_id == book_id }
}

// Whether the book is suggested, with this reader's vote.
pub spec fn credits(all: [Suggestion], reader_id: Text, book_id: Text) -> Bool {
  any it in all {
    it.book_id == book_id and any vote in it.votes { vote.reader_id == reader_id }
  }
}

pub spec fn is_backed(shop: Shop, me: Viewer, suggestion: Suggestion) -> Bool {
  suggestion.votes.size > 0 and every vote in suggestion.votes {
    vote.book_id == suggestion.book_id and is_honest(shop, me, vote)
  }
}

// The book may be recommended, the voter is someone else who has shared their love of it or of a
// sequel, and the evidence is three different books that both have rated.
pub spec fn is_honest(shop: Shop, me: Viewer, vote: Vote) -> Bool {
  opaque

  stands_in_for(shop, me, vote.book_id, vote.loved_id)
    and vote.reader_id != me.id
    and shop.ratings.row((vote.reader_id, vote.loved_id))?.stars == vote.stars
    and vote.stars >= 4
    and vote.percent == matching.likeness(shop, me, vote.reader_id)
    and vote.evidence.size == 3
    and vote.evidence.all_distinct(pair => pair.book_id)
    and every pair in vote.evidence { is_true_pair(shop, me, vote.reader_id, pair) }
}
