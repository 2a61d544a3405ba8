// These go through whole classes of characters, and not just a few examples.
import ./helpers/characters { blanks, dashes, having, quotes, unseen }

test "what draws nothing makes no difference, wherever it is" {
  expect unseen().filter(c => key("{c}Ju{c}ne {c} Park{c}") != key("June Park")) == []
  expect unseen().filter(c => key("e{c}\u{301}") != key("é")) == []
}

test "a blank counts as a space" {
  expect blanks().filter(c => key("{c}June{c}{c}Park{c}") != key("June Park")) == []
}

test "neither of those is visible" {
  expect not has_visible((blanks() + unseen()).map(c => "{c}").join(""))
}

test "every other character is visible, and counts in a name" {
  set_time_limit(2m)
  ignored = Set.of(blanks() + unseen())
  others = ["Letter", "Mark", "Number", "Punctuation", "Symbol", "Format"].flat_map(having)
  expect others.filter(c => not ignored.has(c) and (key("{c}").is_empty() or not is_visible(c)))
    == []
}

test "all quotation marks and apostrophes count as the same" {
  expect quotes().filter(c => key("The {c}Genius{c}") != key(`The "Genius"`)) == []
  expect key("ŉ") == key("'n")
}

test "all dashes, hyphens and minus signs count as the same" {
  expect dashes().filter(c => key("Catch{c}22") != key("Catch-22")) == []
}

test "no other punctuation or symbol is taken for a quote or a dash" {
  marks = ["Punctuation", "Symbol", "Modifier_Letter"].flat_map(having)
  expect Set.of(marks.filter(c => key("{c}") == key("'"))) == Set.of(quotes())
  expect Set.of(marks.filter(c => key("{c}") == key("-"))) == Set.of(dashes())
}
