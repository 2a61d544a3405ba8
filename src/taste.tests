import ../share/taste_limits { min_match_percent }

fn pairs_of(stars: List<(Int, Int)>) -> List<Pair> {
  List.filled_by(stars.size, i => Pair {
    book_id: "{i}",
    mine: Stars(stars[i].0),
    theirs: Stars(stars[i].1),
  })
}

test "two books in common say nothing, however well they agree" {
  expect match_percent(pairs_of([(5, 5)].repeat(each(0, 1, 2)))) is none
}

test "the percentages come out as worked by hand" {
  expect match_percent(pairs_of([(5, 5), (1, 1), (3, 3)])) == 80
  expect match_percent(pairs_of([(5, 5)].repeat(18))) == 95
  expect match_percent(pairs_of([(5, 4), (1, 2), (3, 4)])) == 65
  expect match_percent(pairs_of([(5, 5), (4, 5), (2, 4), (1, 4)])) == 50
  expect match_percent(pairs_of([(5, 1), (1, 5), (5, 1)])) == 20
}

test "a match is the same from either side" (pairs: List<Pair>) {
  swapped = pairs.map(pair => Pair { ..pair, mine: pair.theirs, theirs: pair.mine })
  expect match_percent(pairs) == match_percent(swapped)
}

test "readers who are far apart on half their books aren't a match" (pairs: List<Pair>) {
  if 2 * pairs.count(pair => (pair.mine - pair.theirs).abs() >= 2) < pairs.size { return }
  expect (match_percent(pairs) else 0) < min_match_percent
}

test "shared favorites come first, and then the closest calls" {
  sorted = most_telling_first(pairs_of([(5, 1), (2, 2), (4, 5), (3, 4), (4, 4), (5, 5)]))
  expect sorted.map(pair => pair.book_id) == ["5", "4", "2", "1", "3", "0"]
}
