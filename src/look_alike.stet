// Whether two titles or names would be taken for the same one.
import unicode

// Names that look alike have the same key. It ignores case, repeated spaces, what can't be seen,
// and the style of a quote or a dash. Accents and other punctuation still count.
pub fn key(name: Str) -> Text {
  var seen = ""
  for c in name.chars {
    if is_blank(c) {
      seen.push(' ')
    } else if not draws_nothing(c) {
      seen.push_char(as_on_keyboard(c))
    }
  }

  unicode.name_key(unicode.words(unicode.nfkc(seen)).join(" "))
}

pub fn has_visible(text: Str) -> Bool {
  for c in text.chars {
    if is_visible(c) { return true }
  }

  false
}

pub fn is_visible(c: Char) -> Bool { not is_blank(c) and not draws_nothing(c) }

// Whether it draws an empty space.
fn is_blank(c: Char) -> Bool {
  match c {
    '\u{115f}' | '\u{3164}' | '\u{ffa0}' => true  // Hangul's wide fillers
    // in Braille, music and hieroglyphs
    '\u{2800}' | '\u{1d159}' | '\u{13441}' | '\u{13442}' => true
    else => c.is_space()
  }
}

fn draws_nothing(c: Char) -> Bool {
  match c {
    '\u{0}'..='\u{1f}' | '\u{7f}'..='\u{9f}' => true  // the control characters
    '\u{fff9}'..='\u{fffc}' => true  // the marks for an annotation and for an embedded object
    '\u{13430}'..='\u{1343f}' | '\u{16fe4}' => true  // These lay out hieroglyphs and Khitan.
    else => unicode.is_default_ignorable(c)
  }
}

fn as_on_keyboard(c: Char) -> Char {
  match c {
    '‘' | '’' | 'ʼ' => '\''
    '“' | '”' => '"'
    '\u{2010}'..='\u{2015}' => '-'  // the hyphens and dashes
    else => c
  }
}
