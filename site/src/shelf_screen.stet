// The reader's own shelf.
import extra/data_table { DataTable, FilterOption, column }
import widgets/relative_time { RelativeTime }
import ../../src/catalog { Jacket }
import ../../src/shelf { RatedRow }
import ./layout { Shell }
import ./rating_dialog { open_rating }
import ./stars { PrivateBadge, StarRow }

view ShelfScreen() at "/shelf" in Shell {
  live rated = await Server.shelf.rated()

  <title>"Your shelf"</title>
  <hgroup>
    <h1>"Your shelf"</h1>
    <p>
      "{@rated.size.with_noun("book", "books")} rated, {@rated.count(it => it.is_private)} of them privately."
    </p>
  </hgroup>
  <RatedTable rated={@rated}/>
}

const audiences = [
  FilterOption { value: "false", label: "Shared" },
  FilterOption { value: "true", label: "Private" },
]

view RatedTable(rated: List<RatedRow>) {
  live columns = [
    column("title", "Book", also_shows: ["author"]),
    column("stars", "Stars", filter: true),
    column("review", "Review", sortable: false),
    column("is_private", "Visibility", filter: true, options: audiences),
    column("at", "Rated", searchable: false),
    data_table.actions_column("Change", width: 104),
  ]
  live table = data_table.table(rated, row => row.id, @columns, default_sort: "-at")

  <DataTable table={@table} label="Your ratings" empty="The books that you rate will be kept here.">
    view cell(row, field) {
      match field {
        "title" => <div>
          <a href="/books/{row.id}">{row.title}</a><div class="muted">{row.author}</div>
        </div>
        "stars" => <StarRow stars={row.stars}/>
        "review" => <div class="excerpt">{row.review}</div>
        "is_private" => if row.is_private {
          <PrivateBadge/>
        } else {
          <span class="muted">"Shared"</span>
        }
        "at" => <RelativeTime at={row.at} is_past={true}/>
        else => <ChangeButton book={Jacket { id: row.id, title: row.title, author: row.author }}/>
      }
    }
  </DataTable>
}

view ChangeButton(book: Jacket) {
  <button class="small" aria-label="Change {book.title}" on.click={open_rating(book)}>
    "Change"
  </button>
}
