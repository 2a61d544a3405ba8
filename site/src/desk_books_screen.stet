// Every book, as the booksellers see it.
import extra/data_table { DataTable, FilterOption, column }
import ../../share/direction { isolated }
import ../../share/genres { Genre, genre_label }
import ../../src/stock
import ./book_forms { NewBookDialog }
import ./desk { Desk }

const statuses = [
  FilterOption { value: "listed", label: "Listed" },
  FilterOption { value: "picked", label: "Staff pick" },
  FilterOption { value: "withdrawn", label: "Withdrawn" },
]

view DeskBooksScreen() at "/desk" in Desk {
  live books = await Server.stock.list()
  live genres = Genre.all.map(it => FilterOption { value: it.name, label: genre_label(it) })
  live columns = [
    column("title", "Title"),
    column("author", "Author"),
    column("genre", "Genre", filter: true, options: @genres),
    column("status", "Status", filter: true, options: statuses),
  ]
  live table = data_table.table(@books, book => book.id, @columns, default_sort: "title")
  var is_adding = false

  <title>"The booksellers' desk"</title>
  <DataTable table={@table} label="Books" empty="No books yet. Add the first one.">
    view cell(book, field) {
      match field {
        "title" => <a href="/books/{book.id}">{isolated(book.title)}</a>
        "status" => match book.status {
          :listed => {}
          :picked => <span class="badge warning">"Staff pick"</span>
          :withdrawn => <span class="badge">"Withdrawn"</span>
        }
        else => "{isolated(@table.cell_text(book, field))}"
      }
    }
    view buttons() {
      <button class="primary" on.click={@is_adding = true}>"Add a book"</button>
    }
  </DataTable>
  if @is_adding { <NewBookDialog on.close={@is_adding = false}/> }
}
