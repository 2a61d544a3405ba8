// Whether two titles or names would be taken for the same one.
import unicode

// Names that look alike have the same key. It ignores case, repeated spaces, what can't be seen,
// and the style of a quote or a dash. Accents and other punctuation still count.
pub fn key(name: Str) -> Text {
  var seen = ""
  for c in name.chars {
    if is_blank(c) { seen.push(' ') } else if not draws_nothing(c) { seen.push_char(c) }
  }

  // NFKC has to come first, since it turns a full-width or a vertical quote into a usual one.
  var plain = ""
  for c in unicode.nfkc(seen).chars {
    plain.push_char(if is_quote(c) { '\'' } else if is_dash(c) { '-' } else { c })
  }

  unicode.name_key(unicode.words(plain).join(" "))
}

pub fn has_visible(text: Str) -> Bool {
  for c in text.chars {
    if is_visible(c) { return true }
  }

  false
}

pub fn is_visible(c: Char) -> Bool { not is_blank(c) and not draws_nothing(c) }

// Whether it draws an empty space.
fn is_blank(c: Char) -> Bool {
  match c {
    '\u{115f}' | '\u{3164}' | '\u{ffa0}' => true  // Hangul's wide fillers
    '\u{2800}' | '\u{1d159}' => true              // Braille's blank, and music's
    '\u{13441}' | '\u{13442}' => true             // blank hieroglyphs
    else => c.is_space()
  }
}

fn draws_nothing(c: Char) -> Bool {
  match c {
    '\u{0}'..='\u{1f}' | '\u{7f}'..='\u{9f}' => true  // the control characters
    '\u{fff9}'..='\u{fffc}' => true  // the marks for an annotation and for an embedded object
    '\u{13430}'..='\u{1343f}' | '\u{16fe4}' => true  // These lay out hieroglyphs and Khitan.
    else => unicode.is_default_ignorable(c)
  }
}

fn is_quote(c: Char) -> Bool {
  match c {
    '\'' | '"' | '«' | '»' | '‹' | '›' | '\u{2018}'..='\u{201f}' | '\u{2e42}' => true
    '\u{300c}'..='\u{300f}' | '\u{301d}'..='\u{301f}' => true  // East Asian ones
    '\u{275b}'..='\u{2760}' | '\u{276e}' | '\u{276f}' => true  // dingbats
    '\u{1f676}'..='\u{1f678}' => true  // more ornaments
    '\u{2bb}'..='\u{2bd}' | '\u{2ee}' | '\u{55a}' | '\u{7f4}' | '\u{7f5}' => true  // apostrophes
    else => false
  }
}

// A dash, a hyphen or a minus sign.
pub fn is_dash(c: Char) -> Bool {
  match c {
    '\u{2212}' | '\u{207b}' | '\u{208b}' => true  // the minus sign, also raised and lowered
    '\u{2d7}' | '\u{2052}' | '\u{2796}' => true   // other minus signs
    '\u{2043}' | '\u{2053}' => true               // a hyphen bullet and a swung dash
    else => unicode.category(c) is :dash_punctuation
  }
}
