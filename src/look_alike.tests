// These go through whole classes of characters, and not just a few examples.

fn having(property: Str) -> List<Char> {
  var chars = List<Char>()
  for range in (unicode.property_ranges(property) else never).chunks(2) {
    for code in range[0]..=range[1] { chars.push(Char.of(u32(code)) else never) }
  }

  chars
}

// Besides the spaces, these draw an empty space: Braille's blank, three Hangul fillers, a null
// notehead and two blank hieroglyphs.
fn blanks() -> List<Char> {
  having("White_Space")
    + ['\u{2800}', '\u{115f}', '\u{3164}', '\u{ffa0}', '\u{1d159}', '\u{13441}', '\u{13442}']
}

// A few format characters are visible signs, and two that draw nothing are in other categories.
fn unseen() -> List<Char> {
  visible = blanks() + having("Prepended_Concatenation_Mark")
  (having("Control") + having("Format") + having("Default_Ignorable_Code_Point")).filter(
    c => not visible.has(c)
  ) + ['\u{fffc}', '\u{16fe4}']
}

test "what draws nothing makes no difference, wherever it is" {
  expect unseen().filter(c => key("{c}Ju{c}ne {c} Park{c}") != key("June Park")) == []
  expect unseen().filter(c => key("e{c}\u{301}") != key("é")) == []
}

test "a blank counts as a space" {
  expect blanks().filter(c => key("{c}June{c}{c}Park{c}") != key("June Park")) == []
}

test "neither of those is visible" {
  expect not has_visible((blanks() + unseen()).map(c => "{c}").join(""))
}

test "every other character is visible, and counts in a name" {
  set_time_limit(2m)
  ignored = Set.of(blanks() + unseen())
  others = ["Letter", "Mark", "Number", "Punctuation", "Symbol", "Format"].flat_map(having)
  expect others.filter(c => not ignored.has(c) and (key("{c}").is_empty() or not is_visible(c)))
    == []
}
