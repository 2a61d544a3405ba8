// A recommended book. Its children say why it's recommended.
import icons { Icon }
import widgets/toasts
import ../../share/direction { isolated }
import ../../src/catalog { Jacket }
import ../../src/for_you { Offer }
import ../../src/reading_list
import ./cover { CoverLink }
import ./rating_dialog { open_rating }
import ./want_button { WantButton }

pub view OfferCard(offer: Offer, children: view()) {
  live book = offer.book

  <li class="card offer">
    <div class="jacket"><CoverLink book={@book}/></div>
    <hgroup>
      if offer.series is some(series) {
        <p class="eyebrow">"{isolated(series.name)}, book {series.number}"</p>
      }
      <h3><a class="quiet" href="/books/{@book.id}">{isolated(@book.title)}</a></h3>
      <p>"by {isolated(@book.author)}"</p>
    </hgroup>
    <div class="stack why">children()</div>
    <div class="row answers">
      <WantButton book={@book} mark={offer.mark}/>
      <button class="ghost" aria-label="I've read {@book.title}" on.click={open_rating(@book)}>
        <Icon name={icons.star}/>"I've read it"
      </button>
      <button class="ghost" aria-label="Not for me: {@book.title}" on.click={turn_down(offer)}>
        "Not for me"
      </button>
    </div>
  </li>
}

// This is outside the card, since that goes as soon as the book is turned down.
action turn_down(offer: Offer) {
  overlap if running

  await Server.reading_list.set_mark(offer.book.id, :passed)
  if await toasts.show_with_button("We won't suggest {isolated(offer.book.title)} again.", "Undo") {
    await Server.reading_list.set_mark(offer.book.id, offer.mark)
  }
}
