// The reader's own shelf: what they've rated, what they want to read, and what they've turned down.
import unicode
import extra/data_table { DataTable, FilterOption, column }
import widgets/relative_time { RelativeTime }
import widgets/tabs
import ../../share/direction { isolated }
import ../../src/catalog { Jacket }
import ../../src/reading_list
import ../../src/shelf { RatedRow }
import ./layout { Shell }
import ./marked_books { MarkedBooks }
import ./rating_dialog { open_rating }
import ./stars { PrivateBadge, StarRow }

type Part = rated | wanted | passed

view ShelfScreen(edit part: Part = :rated) at "/shelf" in Shell {
  live rated = await Server.shelf.rated()
  live list = await Server.reading_list.mine()

  <title>"Your shelf"</title>
  <hgroup>
    <h1>"Your shelf"</h1>
    <p>
      "{@rated.size.with_noun("book", "books")} rated, {@rated.count(it => it.is_private)} of them privately."
    </p>
  </hgroup>
  <tabs.Tabs
    id="shelf"
    aria-label="Your shelf"
    items={Part.all}
    selected={@part}
    on.select={@part = value}
  >
    view label(tab) {
      match tab {
        :rated => "Rated ({@rated.size})"
        :wanted => "Want to read ({@list.wanted.size})"
        :passed => "Not for me ({@list.passed.size})"
      }
    }
  </tabs.Tabs>
  <tabs.Panel id="shelf">
    match @part {
      :rated => <RatedTable rated={@rated}/>
      :wanted => <MarkedBooks
        books={@list.wanted}
        empty="Save books here for your next visit. Only you see this list."
        clear_label="Take off"
      />
      :passed => <MarkedBooks
        books={@list.passed}
        empty="If you turn down a recommendation, you can change your mind here."
        clear_label="Reconsider"
      />
    }
  </tabs.Panel>
}

const audiences = [
  FilterOption { value: "false", label: "Shared" },
  FilterOption { value: "true", label: "Private" },
]

view RatedTable(rated: List<RatedRow>) {
  live columns = [
    column("title", "Book", also_shows: ["author"]),
    column("stars", "Stars", filter: true),
    column("review", "Review", sortable: false),
    column("is_private", "Visibility", filter: true, options: audiences),
    column("at", "Rated", searchable: false),
    data_table.actions_column("Change", width: 104),
  ]
  live table = data_table.table(rated, row => row.id, @columns, default_sort: "-at")

  <DataTable table={@table} label="Your ratings" empty="The books that you rate will be kept here.">
    view cell(row, field) {
      match field {
        "title" => <div>
          <a href="/books/{row.id}">{isolated(row.title)}</a>
          <div class="muted">{isolated(row.author)}</div>
        </div>
        "stars" => <StarRow stars={row.stars}/>
        "review" => <div class="excerpt">{isolated(unicode.words(row.review).join(" "))}</div>
        "is_private" => if row.is_private {
          <PrivateBadge/>
        } else {
          <span class="muted">"Shared"</span>
        }
        "at" => <RelativeTime at={row.at} is_past={true}/>
        else => <ChangeButton book={Jacket { id: row.id, title: row.title, author: row.author }}/>
      }
    }
  </DataTable>
}

view ChangeButton(book: Jacket) {
  <button class="small" aria-label="Change {book.title}" on.click={open_rating(book)}>
    "Change"
  </button>
}
