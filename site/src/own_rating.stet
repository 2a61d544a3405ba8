// The reader's own rating, on a book's page.
import calls
import icons { Icon }
import widgets/dialog
import ../../src/catalog { Jacket }
import ../../src/notebook { Mark }
import ../../src/ratings { Opinion }
import ./rating_dialog { open_rating }
import ./review_text { ReviewText }
import ./stars { PrivateBadge, StarRow }
import ./want_button { WantButton }

pub view OwnRating(book: Jacket, opinion: Opinion?, mark: Mark?) {
  live decision = calls.deciding_on(opinion)

  fn remove() {
    detail = "Your review goes with it, and the book may be recommended to you."
    if await dialog.confirm(
      "Remove your rating?",
      detail,
      accept: "Remove it",
      is_destructive: true,
    ) {
      await Server.ratings.remove(book.id, @decision.seen)
    }
  }

  if opinion is some(mine) {
    <div class="card stack own-rating">
      <div class="row">
        <strong>"Your rating"</strong>
        <StarRow stars={mine.stars}/>
        if mine.is_private { <PrivateBadge/> }
        <div class="row end">
          <button class="small" on.click={open_rating(book)}>"Change"</button>
          <button class="small ghost" on.click={await remove()}>"Remove"</button>
        </div>
      </div>
      <ReviewText review={mine.review}/>
    </div>
  } else {
    <div class="row">
      <button class="primary" on.click={open_rating(book)}>
        <Icon name={icons.star}/>"Rate this book"
      </button>
      <WantButton book={book} mark={mark}/>
      if mark == :passed {
        <span class="muted">"You've said that this isn't for you."</span>
      }
    </div>
  }
}
