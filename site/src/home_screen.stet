// The first screen, which has the reader's recommendations.
import ../../share/direction { isolated }
import ../../share/taste_limits { min_overlap }
import ../../src/account
import ../../src/for_you { AuthorOffer, ForYou, PickedOffer }
import ../../src/regulars { Kindred }
import ../../src/shop { Stars }
import ./kindred { KindredCard }
import ./layout { Shell }
import ./offer_card { OfferCard }
import ./reasons { Reasons }
import ./staff_pick { PickCard }

view HomeScreen() at "/" in Shell {
  live name = await Server.account.my_name()
  live page = await Server.for_you.page()

  <title>"For you"</title>
  <hgroup>
    <h1>"For you, {isolated(@name)}"</h1>
    <p>{introduction(@page)}</p>
  </hgroup>
  <div class="home">
    if @page.rated_count < min_overlap { <FirstSteps rated_count={@page.rated_count}/> }
    <div class="books">
      if @page.recommendations.is_empty() {
        <StaffPicks picks={@page.picks}/>
      } else {
        <ul class="offers">
          for it in @page.recommendations key it.offer.book.id {
            <OfferCard offer={it.offer}>
              <Reasons book_id={it.offer.book.id} reasons={it.reasons}/>
            </OfferCard>
          }
        </ul>
      }
      if not @page.by_authors.is_empty() { <ByAuthors offers={@page.by_authors}/> }
    </div>
    if @page.rated_count >= min_overlap { <ClosestMatches closest={@page.closest}/> }
  </div>
}

fn introduction(page: ForYou) -> Str {
  if not page.recommendations.is_empty() { return "Loved by the regulars who read like you." }
  if page.rated_count < min_overlap { return "Staff picks, while we get to know you." }
  if page.closest.is_empty() {
    return "Staff picks, until we find a regular who reads like you."
  }

  "Your matches have nothing new for you just now, so here are the staff picks."
}

const matches_shown = 3

view ClosestMatches(closest: List<Kindred>) {
  <aside class="stack">
    <h2>"Your closest matches"</h2>
    if closest.is_empty() {
      <p class="muted">"None yet. Each book that you rate is another chance of one."</p>
      <a class="button" href="/books?order=most_rated">"Find books you've read"</a>
    } else {
      <ul class="cards">
        for kindred in closest.first_items(matches_shown) { <KindredCard kindred={kindred}/> }
      </ul>
      <a href="/regulars">"See all the regulars"</a>
    }
  </aside>
}

view FirstSteps(rated_count: Int) {
  live left = min_overlap - rated_count
  live books = if rated_count == 0 {
    "{@left} books"
  } else {
    @left.with_noun("more book", "more books")
  }

  <aside class="card stack">
    <h2>"Find your matches"</h2>
    <p>
      "Rate {@books} and we can compare you with the other regulars. "
      "Books that you disliked tell us just as much."
    </p>
    <label>
      "{rated_count} of {min_overlap} rated"
      <progress max="{min_overlap}" value="{rated_count}"></progress>
    </label>
    <a class="button primary" href="/books?order=most_rated">"Find books you've read"</a>
  </aside>
}

view StaffPicks(picks: List<PickedOffer>) {
  if picks.is_empty() {
    <p class="empty">
      "The booksellers have no picks for you just now. Have a look along the shelves."
    </p>
  } else {
    <ul class="offers">
      for pick in picks key pick.offer.book.id {
        <OfferCard offer={pick.offer}>
          if pick.picked.id != pick.offer.book.id {
            <p class="detour">
              "The pick is "
              <a href="/books/{pick.picked.id}">{isolated(pick.picked.title)}</a>
              ", but this one comes first."
            </p>
          }
          <PickCard card={pick.card}/>
        </OfferCard>
      }
    </ul>
  }
}

view ByAuthors(offers: List<AuthorOffer>) {
  <section class="stack by-authors">
    <h2>"More by authors you loved"</h2>
    <ul class="offers">
      for it in offers key it.offer.book.id {
        <OfferCard offer={it.offer}>
          <p>
            "You gave "
            <a href="/books/{it.loved.id}">{isolated(it.loved.title)}</a>
            " {stars_in_words(it.stars)}."
          </p>
          if it.sequel is some(sequel) {
            <p class="detour">
              "{isolated(sequel.author)} also wrote "
              <a href="/books/{sequel.id}">{isolated(sequel.title)}</a>
              ", but this one comes first."
            </p>
          }
        </OfferCard>
      }
    </ul>
  </section>
}

table stars_in_words(stars: Stars) -> Str {
  1 => "one star"
  2 => "two stars"
  3 => "three stars"
  4 => "four stars"
  5 => "five stars"
}
