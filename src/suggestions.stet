// Turns what a reader's closest matches loved into books to recommend, the best first.
import ../share/taste_limits { loved_stars }
import ./access { Viewer }
import ./matching { Match, is_true_pair }
import ./next_read { is_fit, leads_to }
import ./shop { Shop }
import ./taste { Pair }

// One match's support for `book_id`. They loved that book or a later one in its series, which is
// `loved_id`. `evidence` has books that they and the reader have both rated.
pub data Vote {
  book_id: Text,
  reader_id: Text,
  percent: Int,
  loved_id: Text,
  stars: Int,
  evidence: List<Pair>,
}

// The closest match's vote comes first.
pub data Suggestion { book_id: Text, votes: List<Vote> }

const evidence_size = 3
const neutral_stars = 3

// `matches` are the reader's closest, in order.
pub fn from_matches(shop: Shop, me: Viewer, matches: [Match]) -> List<Suggestion> {
  proved require every found in matches { matching.is_sound(shop, me, found) }
  claim every it in result { is_backed(shop, me, it) }

  votes = matches.flat_map(found => votes_of(shop, me, found))
  prove every vote in votes { is_honest(shop, me, vote) }
  all = by_book(votes)
  prove every it in all { is_backed(shop, me, it) }
  all.sorted_by(it => (-score(shop, matches, it), it.book_id[..]))
}

// A match who loved several books of a series has one vote. It's for the very book if they loved
// that, and otherwise for the one that they rated highest.
fn votes_of(shop: Shop, me: Viewer, found: Match) -> List<Vote> {
  proved require matching.is_sound(shop, me, found)
  claim every vote in result { is_honest(shop, me, vote) }

  rated = shop.ratings.all().under(found.reader_id).keys()
  by_book(rated.filter_map(key => vote_for(shop, me, found, key.1))).map(rivals => {
    rivals.votes.max_by(it => (it.loved_id == it.book_id, it.stars)) else never
  })
}

fn vote_for(shop: Shop, me: Viewer, found: Match, loved_id: Text) -> Vote? {
  proved require matching.is_sound(shop, me, found)
  claim if result is some(vote) { is_honest(shop, me, vote) }

  stars = (try shop.ratings.get((found.reader_id, loved_id))).stars
  if stars < loved_stars { return none }
  Vote {
    book_id: try next_read.in_place_of(shop, me, loved_id),
    reader_id: found.reader_id,
    percent: found.percent,
    loved_id,
    stars,
    evidence: found.pairs.first_items(evidence_size),
  }
}

fn by_book(votes: [Vote]) -> List<Suggestion> {
  claim every it in result {
    it.votes.size > 0 and every vote in it.votes { votes.has(vote) and vote.book_id == it.book_id }
  }

  votes
    .group_by(vote => copy vote.book_id)
    .map((book_id, group) => Suggestion { book_id, votes: group })
}

// Each match pulls a book up or down by their stars, and the closer they are, the harder.
fn score(shop: Shop, matches: [Match], suggestion: Suggestion) -> Int {
  praise = suggestion.votes.sum(vote => vote.percent * (vote.stars - neutral_stars))
  blame = matches.sum(found => {
    stars = shop.ratings.get((found.reader_id, suggestion.book_id))?.stars else return 0
    found.percent * max(0, neutral_stars - stars)
  })

  praise - blame
}

pub spec fn is_backed(shop: Shop, me: Viewer, suggestion: Suggestion) -> Bool {
  suggestion.votes.size > 0 and every vote in suggestion.votes {
    vote.book_id == suggestion.book_id and is_honest(shop, me, vote)
  }
}

// The book may be recommended, the voter is someone else who has shared their love of it or of a
// sequel, and the evidence is three different books that both have rated.
pub spec fn is_honest(shop: Shop, me: Viewer, vote: Vote) -> Bool {
  opaque

  is_fit(shop, me, vote.book_id)
    and vote.reader_id != me.id
    and shop.ratings.row((vote.reader_id, vote.loved_id))?.stars == vote.stars
    and vote.stars >= 4
    and leads_to(shop, vote.book_id, vote.loved_id)
    and vote.evidence.size == 3
    and vote.evidence.all_distinct(pair => pair.book_id)
    and every pair in vote.evidence { is_true_pair(shop, me, vote.reader_id, pair) }
}
