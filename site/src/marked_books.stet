// The reading list, or the books that were turned down.
import ../../share/direction { isolated }
import ../../src/catalog { Jacket }
import ../../src/reading_list
import ./cover { CoverLink }
import ./rating_dialog { open_rating }

// `clear_label` is for the button that takes a book off this list.
pub view MarkedBooks(books: List<Jacket>, empty: Str, clear_label: Str) {
  if books.is_empty() { <p class="empty">{empty}</p> }
  <ul class="cards">
    for book in books {
      <li class="card marked">
        <CoverLink book={book}/>
        <div>
          <h3><a class="quiet" href="/books/{book.id}">{isolated(book.title)}</a></h3>
          <p class="muted">{isolated(book.author)}</p>
          <div class="row">
            <button class="small" aria-label="Rate {book.title}" on.click={open_rating(book)}>
              "Rate it"
            </button>
            <button
              class="small ghost"
              aria-label="{clear_label}: {book.title}"
              on.click={await Server.reading_list.set_mark(book.id, none)}
            >
              {clear_label}
            </button>
          </div>
        </div>
      </li>
    }
  </ul>
}
