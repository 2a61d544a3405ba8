// One book's page.
import ../../share/direction { isolated }
import ../../share/genres { genre_label }
import ../../src/account
import ../../src/catalog { SeriesShelf }
import ../../src/ratings
import ../../src/reviews
import ./book_reviews { Reviews }
import ./bookseller_tools { BooksellerTools }
import ./cover { Cover }
import ./layout { Shell }
import ./own_rating { OwnRating }
import ./staff_pick { PickCard }

view BookScreen(id: Text) at "/books/{id}" in Shell {
  live book = await Server.catalog.book(id)
  live opinion = await Server.ratings.mine(id)
  live said = await Server.reviews.of_book(id)
  live is_bookseller = await Server.account.is_staff()
  live details = @book.details

  <title>{isolated(@book.jacket.title)}</title>
  <div class="book">
    <div class="stack">
      <div class="jacket"><Cover book={@book.jacket}/></div>
      if @is_bookseller { <BooksellerTools book={@book}/> }
    </div>
    <div class="stack about">
      <hgroup>
        <a class="eyebrow" href="/books?genre={@details.genre.name}">
          {genre_label(@details.genre)}
        </a>
        <h1>{isolated(@book.jacket.title)}</h1>
        <p class="author">"by {isolated(@book.jacket.author)}"</p>
      </hgroup>
      if @book.is_withdrawn {
        <p class="alert warning">
          "This book has been withdrawn, so it's no longer listed or recommended."
        </p>
      }
      if not @details.blurb.is_blank() { <p class="blurb">{isolated(@details.blurb)}</p> }
      if not @details.isbns.is_empty() {
        <p class="muted isbns">"ISBN {@details.isbns.join(", ")}"</p>
      }
      if @book.pick is some(card) { <PickCard card={card}/> }
      <OwnRating book={@book.jacket} opinion={@opinion} mark={@book.mark}/>
      if @book.is_my_review_taken_down {
        <p class="alert">
          "A bookseller took down the words of your review. Your stars still count."
        </p>
      }
      if @book.series is some(series) { <SeriesBooks series={series}/> }
      <Reviews reviews={@said}/>
    </div>
  </div>
}

view SeriesBooks(series: SeriesShelf) {
  <section class="stack">
    <h2>"Book {series.number} of {series.books.size} in {isolated(series.name)}"</h2>
    <ol class="series">
      for i, book in series.books {
        <li>
          <a href="/books/{book.id}" aria-current={if i + 1 == series.number { "page" }}>
            <Cover book={book}/>
            <span>"{i + 1}. {isolated(book.title)}"</span>
          </a>
        </li>
      }
    </ol>
  </section>
}
