// Ids that read well in an address, as in /books/the-blue-flower. The store's own ids begin with a
// counter, whose gaps would hint at changes that were private.
import text_search

const max_stem_size = 60

// Returns an id for `name` that isn't taken. `fallback` serves for a name with no Latin letters.
pub fn unused(name: Str, fallback: Str, is_taken: fn(Str) -> Bool) -> Text {
  var batch = Batch()
  batch.unused(name, fallback, is_taken)
}

// Makes many ids for one table. It remembers how far each stem has been numbered, so that thousands
// of books called "Poems" don't each try all the ids before theirs.
pub type Batch { last_numbers: Map<Text, Int> = Map() }

pub fn Batch.new() -> Batch { Batch {} }

pub fn Batch.unused(edit self, name: Str, fallback: Str, is_taken: fn(Str) -> Bool) -> Text {
  words = latin_words(name)
  stem: Text = if words.is_empty() { fallback } else { words.join("-").first_bytes(max_stem_size) }
  var id = copy stem, number = @last_numbers.get(stem) else 1
  while is_taken(id) {
    number += 1
    id = "{stem}-{number}"
  }

  @last_numbers[stem] = number
  id
}

fn latin_words(name: Str) -> List<Text> {
  var spaced = ""
  for c in text_search.fold(name).chars {
    if c is '\'' | '’' { continue }
    spaced.push_char(if c is 'a'..='z' | '0'..='9' { c } else { ' ' })
  }

  spaced.words().list().map(word => Text(word))
}

expect unused("L’Étranger: A Novel!", "book", _ => false) == "letranger-a-novel"
expect unused("Emma", "book", id => id == "emma" or id == "emma-2") == "emma-3"
expect unused("Война и мир", "book", _ => false) == "book"

test "a batch numbers its ids in turn, with two tries for each" {
  var batch = Batch(), taken = Set<Text>(), tries = 0
  for _ in 0..100 {
    id = batch.unused("Poems", "book", id => {
      tries += 1
      taken.has(id)
    })

    taken.add(id)
  }

  expect taken.size == 100 and taken.has("poems-100") and tries <= 200
}
