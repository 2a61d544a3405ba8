// The review board, with the newest reviews first.
import ../../src/reviews
import ./layout { Shell }
import ./posts { PostCard }

view BoardScreen(before: Text? = none) at "/board" in Shell {
  live board = await Server.reviews.board(before)

  <title>"The review board"</title>
  <hgroup><h1>"The review board"</h1><p>"What the regulars have been reading."</p></hgroup>
  if not @board.has_reviews {
    <p class="empty">"Nothing is pinned up yet. Review a book, and yours will be the first."</p>
  } else if @board.posts.is_empty() {
    <p class="empty">"There are no older reviews."</p>
  }
  <ul class="cards">
    for post in @board.posts key (post.reader_id, post.book.id) { <PostCard post={post}/> }
  </ul>
  <nav class="row" aria-label="Pages">
    if before is not none { <a href="/board">"Newest reviews"</a> }
    if @board.next is some(next) {
      <a href="/board?before={next}" class="end">"Older reviews"</a>
    }
  </nav>
}
