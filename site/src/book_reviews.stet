// What the regulars made of one book.
import ../../src/reviews { BookReviews }
import ../../src/tally { Tally }
import ./posts { PostRow }
import ./stars { average_text }

pub view Reviews(reviews: BookReviews) {
  <section class="stack">
    <h2>"What the regulars say"</h2>
    if reviews.posts.is_empty() {
      <p class="muted">"Nobody has shared a rating of this book yet."</p>
    } else {
      <Histogram tally={reviews.tally}/>
      <ul>
        for post in reviews.posts key post.reader_id { <PostRow post={post}/> }
      </ul>
    }
  </section>
}

view Histogram(tally: Tally) {
  <div class="tally">
    <p class="average">
      <strong>{average_text(tally)}</strong>
      <span class="muted">" from {tally.total.with_noun("shared rating", "shared ratings")}"</span>
    </p>
    <dl>
      for i, count in reverse tally.counts key i {
        <div>
          <dt>"{i + 1} ★"</dt>
          <dd>
            <span class="track">
              <span style.width="{100 * count / max(1, tally.total)}%"></span>
            </span>
            "{count}"
          </dd>
        </div>
      }
    </dl>
  </div>
}
