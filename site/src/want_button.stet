import icons { Icon }
import ../../src/catalog { Jacket }
import ../../src/notebook { Mark }
import ../../src/reading_list

// Puts a book on the reading list, or takes it off. It changes at once, and goes back if refused.
pub view WantButton(book: Jacket, mark: Mark?) {
  live pending = Server.reading_list.set_mark.pending_for(book.id)
  live is_wanted = (if @pending is some(call) { call.mark } else { mark }) == :wanted

  <button
    aria-label="Want to read {book.title}"
    aria-pressed={@is_wanted}
    on.click={Server.reading_list.set_mark(book.id, if @is_wanted { none } else { :wanted })}
  >
    <Icon name={icons.bookmark}/>"Want to read"
  </button>
}
