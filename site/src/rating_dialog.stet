// Rating a book. The dialog is drawn once, in the shell, so that it stays open even if the list
// that it was opened from changes under it.
import editing { Draft }
import widgets/dialog
import widgets/toasts
import ../../share/direction { isolated }
import ../../src/catalog { Jacket }
import ../../src/ratings { Opinion }
import ./stars { StarPicker }

var open_book: Jacket? = none

pub fn open_rating(book: Jacket) { @open_book = book }

pub view RatingDialog() {
  if @open_book is some(book) { <LoadedDialog book={book} key={book.id}/> }
}

view LoadedDialog(book: Jacket) {
  live loaded = Server.ratings.mine(book.id)

  if @loaded is some(saved) {
    <dialog.AlertDialog aria-label="Rate {book.title}" on.close={@open_book = none}>
      <RatingForm book={book} saved={saved}/>
    </dialog.AlertDialog>
  }
}

// Nothing is sent until Save, so a rating that's meant to be private is never shared for a moment.
// Nor is it kept on the device, which may be the shop's.
view RatingForm(book: Jacket, saved: Opinion?) {
  var draft = Draft.of(saved)

  <form
    edits={edit @draft}
    key={book.id}
    data-never-store=""
    on.submit={
      await Server.ratings.save(book.id, form)
      toasts.show("Your rating of {isolated(book.title)} is saved.", kind: :success)
      @open_book = none
    }
  >
    <hgroup><h2>{isolated(book.title)}</h2><p>"by {isolated(book.author)}"</p></hgroup>
    <StarPicker stars={edit @draft.stars}/>
    <div>
      <label>
        "Your review"
        <textarea
          rows="4"
          placeholder="A line or two, if you like"
          value={edit @draft.review}
        ></textarea>
      </label>
    </div>
    <div>
      <label>
        <input type="checkbox" role="switch" checked={edit @draft.is_private}/>
        "Keep this private"
      </label>
      <p class="muted">
        if @draft.is_private.value() == true {
          "Only you will see it. It shapes your recommendations, and nobody else's."
        } else {
          "Other regulars will see it, with your name."
        }
      </p>
    </div>
    <footer>
      <button type="button" on.click={@open_book = none}>"Cancel"</button>
      <button class="primary">"Save"</button>
    </footer>
  </form>
}
