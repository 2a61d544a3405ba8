// A staff pick's note, and the dialog in which it's written.
import calls
import editing { Draft }
import widgets/dialog
import ../../share/direction { isolated }
import ../../src/catalog { Jacket }
import ../../src/picks { ShelfCard }

pub view PickCard(card: ShelfCard) {
  <figure class="pick">
    <blockquote>{isolated(card.note)}</blockquote>
    <figcaption>"Staff pick, by {isolated(card.bookseller)}"</figcaption>
  </figure>
}

pub view PickDialog(book: Jacket, card: ShelfCard?, on.close) {
  live decision = calls.deciding_on(card)
  var draft = Draft.of(card?.note)

  fn remove() {
    await Server.picks.remove(book.id, @decision.seen)
    await on.close()
  }

  <dialog.AlertDialog aria-label="Staff pick" on.close={on.close()}>
    <form
      edits={edit @draft}
      key={book.id}
      on.submit={
        await Server.picks.save(book.id, form)
        on.close()
      }
    >
      <hgroup>
        <h2>{isolated(book.title)}</h2><p>"Newcomers will see your note, with your name."</p>
      </hgroup>
      <div>
        <label>
          "Why should they read it?" <textarea rows="4" value={edit @draft} required></textarea>
        </label>
      </div>
      <footer>
        if card is not none {
          <button type="button" class="ghost" on.click={await remove()}>"Remove the pick"</button>
        }
        <button type="button" on.click={on.close()}>"Cancel"</button>
        <button class="primary">"Save"</button>
      </footer>
    </form>
  </dialog.AlertDialog>
}
