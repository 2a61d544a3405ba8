// Ids that read well in an address, as in /books/the-blue-flower. The store's own ids begin with a
// counter, whose gaps would hint at changes that were private.
import text_search

const max_stem_size = 60

// Returns an id for `name` that isn't taken. `fallback` serves for a name with no Latin letters.
pub fn unused(name: Str, fallback: Str, is_taken: fn(Str) -> Bool) -> Text {
  words = latin_words(name)
  stem: Text = if words.is_empty() { fallback } else { words.join("-").first_bytes(max_stem_size) }
  var id = copy stem, number = 1
  while is_taken(id) {
    number += 1
    id = "{stem}-{number}"
  }

  id
}

fn latin_words(name: Str) -> List<Text> {
  var spaced = ""
  for c in text_search.fold(name).chars {
    if c is '\'' | '’' { continue }
    spaced.push_char(if c is 'a'..='z' | '0'..='9' { c } else { ' ' })
  }

  spaced.words().list().map(word => Text(word))
}

expect unused("L’Étranger: A Novel!", "book", _ => false) == "letranger-a-novel"
expect unused("Emma", "book", id => id == "emma" or id == "emma-2") == "emma-3"
expect unused("Война и мир", "book", _ => false) == "book"
