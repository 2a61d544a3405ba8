// These go through whole classes of characters, and not just a few examples.

fn having(property: Str) -> List<Char> {
  var chars = List<Char>()
  for range in (unicode.property_ranges(property) else never).chunks(2) {
    for code in range[0]..=range[1] { chars.push(Char.of(u32(code)) else never) }
  }

  chars
}

// Besides the spaces, these draw an empty space: Braille's blank, three Hangul fillers, a null
// notehead and two blank hieroglyphs.
pub fn blanks() -> List<Char> {
  having("White_Space")
    + ['\u{2800}', '\u{115f}', '\u{3164}', '\u{ffa0}', '\u{1d159}', '\u{13441}', '\u{13442}']
}

// A few format characters are visible signs, and two that draw nothing are in other categories.
pub fn unseen() -> List<Char> {
  visible = blanks() + having("Prepended_Concatenation_Mark")
  (having("Control") + having("Format") + having("Default_Ignorable_Code_Point")).filter(
    c => not visible.has(c)
  ) + ['\u{fffc}', '\u{16fe4}']
}

// Unicode's property leaves out the ornaments, and the apostrophes that some languages spell with.
fn quotes() -> List<Char> {
  having("Quotation_Mark")
    + "\u{275b}\u{275c}\u{275d}\u{275e}\u{275f}\u{2760}\u{276e}\u{276f}\u{1f676}\u{1f677}\u{1f678}".chars.list()
    + "\u{2bb}\u{2bc}\u{2bd}\u{2ee}\u{55a}\u{7f4}\u{7f5}".chars.list()
}

// It also leaves out a hyphen bullet, and three minus signs.
pub fn dashes() -> List<Char> {
  having("Dash") + "\u{2043}\u{2d7}\u{2052}\u{2796}".chars.list()
}

test "what draws nothing makes no difference, wherever it is" {
  expect unseen().filter(c => key("{c}Ju{c}ne {c} Park{c}") != key("June Park")) == []
  expect unseen().filter(c => key("e{c}\u{301}") != key("é")) == []
}

test "a blank counts as a space" {
  expect blanks().filter(c => key("{c}June{c}{c}Park{c}") != key("June Park")) == []
}

test "neither of those is visible" {
  expect not has_visible((blanks() + unseen()).map(c => "{c}").join(""))
}

test "every other character is visible, and counts in a name" {
  set_time_limit(2m)
  ignored = Set.of(blanks() + unseen())
  others = ["Letter", "Mark", "Number", "Punctuation", "Symbol", "Format"].flat_map(having)
  expect others.filter(c => not ignored.has(c) and (key("{c}").is_empty() or not is_visible(c)))
    == []
}

test "all quotation marks and apostrophes count as the same" {
  expect quotes().filter(c => key("The {c}Genius{c}") != key(`The "Genius"`)) == []
  expect key("ŉ") == key("'n")
}

test "all dashes, hyphens and minus signs count as the same" {
  expect dashes().filter(c => key("Catch{c}22") != key("Catch-22")) == []
}

test "no other punctuation or symbol is taken for a quote or a dash" {
  marks = ["Punctuation", "Symbol", "Modifier_Letter"].flat_map(having)
  expect Set.of(marks.filter(c => key("{c}") == key("'"))) == Set.of(quotes())
  expect Set.of(marks.filter(c => key("{c}") == key("-"))) == Set.of(dashes())
}
