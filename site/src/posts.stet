// Shared ratings, as the board and other screens show them.
import avatar { Avatar }
import calls
import icons { Icon }
import widgets/dialog
import widgets/relative_time { RelativeTime }
import ../../share/direction { isolated }
import ../../src/account
import ../../src/reviews { Post }
import ./cover { CoverLink }
import ./review_text { ReviewText }
import ./stars { StarRow }

// A card about a book, for a list that has many books.
pub view PostCard(post: Post) {
  <li class="card post">
    <div class="subject">
      <CoverLink book={post.book}/>
      <div>
        <h3><a class="quiet" href="/books/{post.book.id}">{isolated(post.book.title)}</a></h3>
        <p class="muted">{isolated(post.book.author)}</p>
        <StarRow stars={post.stars}/>
      </div>
    </div>
    <ReviewText review={post.review}/>
    <Byline post={post}/>
  </li>
}

// A row for the book's own page.
pub view PostRow(post: Post) {
  <li class="post">
    <Byline post={post}><StarRow stars={post.stars}/></Byline>
    <ReviewText review={post.review}/>
  </li>
}

view Byline(post: Post, children: view()) {
  live is_bookseller = Server.account.is_staff()

  <div class="row byline">
    <Avatar name={post.reader} aria-hidden="true"/>
    <a class="reader quiet" href="/regulars/{post.reader_id}">{isolated(post.reader)}</a>
    children()
    <RelativeTime class="muted end" at={post.at} is_past={true}/>
    if @is_bookseller == true and not post.review.is_blank() { <TakeDownButton post={post}/> }
  </div>
}

view TakeDownButton(post: Post) {
  live decision = calls.deciding_on(post)

  fn take_down() {
    (question, detail) =
      ("Take down {isolated(post.reader)}'s review?", "Its words go for good, and its stars stay.")
    if await dialog.confirm(question, detail, accept: "Take it down", is_destructive: true) {
      await Server.reviews.take_down(@decision.seen)
    }
  }

  <button
    class="ghost icon small"
    data-tip="Take down this review"
    aria-label="Take down {post.reader}'s review of {post.book.title}"
    on.click={await take_down()}
  >
    <Icon name={icons.message_square_off}/>
  </button>
}
