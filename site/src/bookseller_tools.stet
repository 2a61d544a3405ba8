// What a bookseller can do to a book from its page.
import icons { Icon }
import widgets/dialog
import ../../share/direction { isolated }
import ../../src/catalog { BookPage }
import ../../src/stock
import ./book_forms { EditBookDialog }
import ./staff_pick { PickDialog }

pub view BooksellerTools(book: BookPage) {
  live id = book.jacket.id
  var is_editing = false
  var is_picking = false

  fn withdraw() {
    detail = "It will no longer be listed, recommended or a staff pick. Its ratings stay, and you can bring it back."
    if await dialog.confirm(
      "Withdraw {isolated(book.jacket.title)}?",
      detail,
      accept: "Withdraw it",
    ) {
      await Server.stock.set_withdrawn(@id, true)
    }
  }

  <div class="row" role="group" aria-label="For booksellers">
    <button class="small" on.click={@is_editing = true}>
      <Icon name={icons.pencil}/>"Edit details"
    </button>
    if book.is_withdrawn {
      <button class="small" on.click={await Server.stock.set_withdrawn(@id, false)}>
        <Icon name={icons.archive_restore}/>"Bring it back"
      </button>
    } else {
      <button class="small" on.click={@is_picking = true}>
        <Icon name={icons.award}/>"Staff pick"
      </button>
      <button class="small" on.click={await withdraw()}>
        <Icon name={icons.archive}/>"Withdraw"
      </button>
    }
  </div>
  if @is_picking {
    <PickDialog book={book.jacket} card={book.pick} on.close={@is_picking = false}/>
  }
  if @is_editing {
    <EditBookDialog id={@id} details={book.details} on.close={@is_editing = false}/>
  }
}
