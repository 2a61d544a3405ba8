// Shared ratings, as the board and other screens show them.
import avatar { Avatar }
import widgets/relative_time { RelativeTime }
import ../../src/reviews { Post }
import ./cover { CoverLink }
import ./stars { StarRow }

// A card about a book, for a list that has many books.
pub view PostCard(post: Post) {
  <li class="card post">
    <div class="subject">
      <CoverLink book={post.book}/>
      <div>
        <h3><a class="quiet" href="/books/{post.book.id}">{post.book.title}</a></h3>
        <p class="muted">{post.book.author}</p>
        <StarRow stars={post.stars}/>
      </div>
    </div>
    if not post.review.is_blank() { <p class="review">{post.review}</p> }
    <Byline post={post}/>
  </li>
}

// A row for the book's own page.
pub view PostRow(post: Post) {
  <li class="post">
    <Byline post={post}><StarRow stars={post.stars}/></Byline>
    if not post.review.is_blank() { <p class="review">{post.review}</p> }
  </li>
}

view Byline(post: Post, children: view()) {
  <div class="row byline">
    <Avatar name={post.reader} aria-hidden="true"/>
    <strong class="reader">{post.reader}</strong>
    children()
    <RelativeTime class="muted end" at={post.at} is_past={true}/>
  </div>
}
