// The shop has no pictures of its books, so each gets a drawn cover. Its color comes from the title
// and its pattern from the author, whose books then look like a set.
import ../../share/direction { isolated }
import ../../src/catalog { Jacket }

// The cover fills its parent's width. It repeats the text beside it, so screen readers skip it.
pub view Cover(book: Jacket) {
  <div
    class="cover cloth-{pick(book.title, 10)} pattern-{pick(book.author, 6)}"
    class.wordy={book.title.char_count() > 30}
    aria-hidden="true"
  >
    <div class="plate" data-title={isolated(book.title)} data-author={isolated(book.author)}></div>
  </div>
}

// For beside a link to the same book, so the keyboard skips it.
pub view CoverLink(book: Jacket) {
  <a href="/books/{book.id}" tabindex="-1" aria-hidden="true" aria-label={book.title}>
    <Cover book={book}/>
  </a>
}

// Returns a number below `count`, which is always the same for the same text.
fn pick(text: Str, count: u32) -> u32 {
  var hash: u32 = 7
  for byte in text.bytes { hash = hash *% 31 +% u32(byte) }
  (hash >> 3) % count
}
