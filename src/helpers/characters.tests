// The characters that look alike, or can't be seen. These come from Unicode's own lists and not
// from look_alike.stet, so that a slip there is noticed.
import unicode

pub fn having(property: Str) -> List<Char> {
  var chars = List<Char>()
  for range in (unicode.property_ranges(property) else never).chunks(2) {
    for code in range[0]..=range[1] { chars.push(Char.of(u32(code)) else never) }
  }

  chars
}

// Besides the spaces, these draw an empty space: Braille's blank, three Hangul fillers, a null
// notehead and two blank hieroglyphs.
pub fn blanks() -> List<Char> {
  having("White_Space")
    + ['\u{2800}', '\u{115f}', '\u{3164}', '\u{ffa0}', '\u{1d159}', '\u{13441}', '\u{13442}']
}

// A few format characters are visible signs, and two that draw nothing are in other categories.
pub fn unseen() -> List<Char> {
  visible = blanks() + having("Prepended_Concatenation_Mark")
  (having("Control") + having("Format") + having("Default_Ignorable_Code_Point")).filter(
    c => not visible.has(c)
  ) + ['\u{fffc}', '\u{16fe4}']
}

// Unicode's property leaves out the ornaments, and the apostrophes that some languages spell with.
pub fn quotes() -> List<Char> {
  having("Quotation_Mark")
    + "\u{275b}\u{275c}\u{275d}\u{275e}\u{275f}\u{2760}\u{276e}\u{276f}\u{1f676}\u{1f677}\u{1f678}".chars.list()
    + "\u{2bb}\u{2bc}\u{2bd}\u{2ee}\u{55a}\u{7f4}\u{7f5}".chars.list()
}

// It also leaves out a hyphen bullet, and three minus signs.
pub fn dashes() -> List<Char> {
  having("Dash") + "\u{2043}\u{2d7}\u{2052}\u{2796}".chars.list()
}

// Each row has ways to type what a reader takes for the same thing. No two rows look alike.
pub const spellings: List<List<Text>> = [
  ["", "\u{ad}", "\u{200b}", "\u{200e}", "\u{2060}", "\u{0}", "\u{fffc}"],
  [" ", "  ", "\t", "\u{a0}", " \u{200b} ", "\u{3000}", "\u{2800}"],
  ["'", "’", "‘", "ʼ", "\"", "“", "”", "„", "«"],
  ["-", "‐", "‑", "–", "—", "−", "﹘"],
  ["...", "…"],
  ["fi", "FI", "ﬁ"],
  ["é", "É", "e\u{301}", "e\u{200d}\u{301}"],
  ["e"],
  ["+"],
  ["++"],
]
