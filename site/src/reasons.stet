// Why a book is recommended: who loved it, and the books that show that they read like you.
import icons { Icon }
import ../../share/direction { isolated }
import ../../src/for_you { Reason }
import ../../src/regulars { CommonBook }
import ./review_text { ReviewText }
import ./stars { StarRow }

// The closest match speaks first, and the others are a click away.
pub view Reasons(book_id: Text, reasons: List<Reason>) {
  first = reasons.first() else return

  <ReasonBlock book_id={book_id} reason={first}/>
  if reasons.size > 1 {
    <details>
      <summary>
        "Also recommended by {reasons[1..].map(it => isolated(it.name)).join(", ")}"
      </summary>
      <div class="stack">
        for reason in reasons[1..] key reason.reader_id {
          <ReasonBlock book_id={book_id} reason={reason}/>
        }
      </div>
    </details>
  }
}

view ReasonBlock(book_id: Text, reason: Reason) {
  live is_sequel = reason.loved.id != book_id

  <div class="reason">
    <p class="verdict">
      <a class="fan" href="/regulars/{reason.reader_id}">{isolated(reason.name)}</a>
      ", your {reason.percent}% match, loved "
      if @is_sequel {
        <a href="/books/{reason.loved.id}">{isolated(reason.loved.title)}</a>
      } else {
        "it"
      }
      " "<StarRow stars={reason.stars}/>
      if @is_sequel { " That comes later in the series, so read this first." }
    </p>
    // A review of a sequel could give away what happens in this book.
    if not @is_sequel and not reason.review.is_blank() {
      <ReviewText review={reason.review.trim()} is_quoted={true}/>
    }
    <ul class="evidence" aria-label="Books that you and {reason.name} have both rated">
      for book in reason.evidence { <Evidence book={book} name={reason.name}/> }
    </ul>
  </div>
}

view Evidence(book: CommonBook, name: Str) {
  <li>
    <Icon name={if book.is_favorite { icons.heart } else { icons.scale }}/>
    <span>
      if book.is_favorite { "You both loved " } else { "You both rated " }
      <a class="quiet" href="/books/{book.id}"><cite>{isolated(book.title)}</cite></a>
      if book.mine == book.theirs {
        " ({book.mine}★ each)"
      } else {
        " (you {book.mine}★, {isolated(name)} {book.theirs}★)"
      }
      if book.is_private {
        <span role="img" aria-label="Your rating is private" data-tip="Your rating is private">
          <Icon name={icons.lock}/>
        </span>
      }
    </span>
  </li>
}
