// Another reader's page: how their stars compare with yours, and what they've shared.
import extra/data_table { column }
import ../../share/direction { isolated }
import ../../share/taste_limits { min_overlap }
import ../../src/regulars { CommonBook }
import ./kindred { MatchRing }
import ./layout { Shell }
import ./posts { PostCard }
import ./stars { PrivateBadge, StarRow }

const batch_size = 12

view RegularScreen(id: Text) at "/regulars/{id}" in Shell {
  live profile = await Server.regulars.one(id)
  var shown = batch_size

  <title>{isolated(@profile.name)}</title>
  <div class="row heading">
    if @profile.comparison is some(comparison) { <MatchRing percent={comparison.percent}/> }
    <hgroup>
      <h1>{isolated(@profile.name)}</h1>
      <p>
        if @profile.is_me {
          "This is what other regulars see of you."
        } else if @profile.comparison is some(comparison) {
          "You've both rated {comparison.books.size} books."
        } else {
          "You need {min_overlap} books in common to be compared."
        }
      </p>
    </hgroup>
  </div>
  if @profile.comparison is some(comparison) {
    <SideBySide name={@profile.name} books={comparison.books}/>
  }
  <section>
    <h2>{@profile.posts.size.with_noun("shared rating", "shared ratings")}</h2>
    <ul class="cards">
      for post in @profile.posts.first_items(@shown) key post.book.id { <PostCard post={post}/> }
    </ul>
    if @shown < @profile.posts.size {
      <div class="row"><button on.click={@shown += batch_size}>"Show more"</button></div>
    }
  </section>
}

view SideBySide(name: Text, books: List<CommonBook>) {
  live columns = [column("title", "Book"), column("mine", "You"), column("theirs", isolated(name))]
  live table = data_table.table(books, book => book.id, @columns, is_paged: false)

  <data_table.Table table={@table} label="Books that you've both rated" style.max-height="32rem">
    view cell(book, field) {
      match field {
        "mine" => <span class="cell">
          if book.is_private { <PrivateBadge/> }
          <StarRow stars={book.mine}/>
        </span>
        "theirs" => <StarRow stars={book.theirs}/>
        else => <span class="cell">
          <a href="/books/{book.id}">{isolated(book.title)}</a>
          if book.is_favorite { <span class="badge primary">"Shared favorite"</span> }
        </span>
      }
    }
  </data_table.Table>
}
