// Whether two titles or names would be taken for the same one.
import unicode

// Names that look alike have the same key. It ignores case, repeated spaces, what can't be seen,
// and the style of a quote or a dash. Accents and other punctuation still count.
pub fn key(name: Str) -> Text {
  var seen = ""
  for c in name.chars {
    if not unicode.is_default_ignorable(c) { seen.push_char(as_on_keyboard(c)) }
  }

  unicode.name_key(unicode.words(unicode.nfkc(seen)).join(" "))
}

fn as_on_keyboard(c: Char) -> Char {
  match c {
    '‘' | '’' | 'ʼ' => '\''
    '“' | '”' => '"'
    '\u{2010}'..='\u{2015}' => '-'  // the hyphens and dashes
    else => c
  }
}
