// The first screen, which has the reader's recommendations.
import ../../share/taste_limits { min_overlap }
import ../../src/account
import ../../src/for_you { PickedOffer }
import ./layout { Shell }
import ./offer_card { OfferCard }
import ./staff_pick { PickCard }

view HomeScreen() at "/" in Shell {
  live name = await Server.account.my_name()
  live page = await Server.for_you.page()

  <title>"For you"</title>
  <hgroup>
    <h1>"For you, {@name}"</h1>
    <p>"Staff picks, while we get to know you."</p>
  </hgroup>
  <div class="home">
    <aside class="stack">
      if @page.rated_count < min_overlap { <FirstSteps rated_count={@page.rated_count}/> }
    </aside>
    <StaffPicks picks={@page.picks}/>
  </div>
}

view FirstSteps(rated_count: Int) {
  <div class="card stack">
    <h2>"Find your matches"</h2>
    <p>
      "Rate {(min_overlap - rated_count).with_noun("more book", "more books")} and we can compare you with the other regulars. "
      "Books that you disliked tell us just as much."
    </p>
    <label>
      "{rated_count} of {min_overlap} rated"
      <progress max="{min_overlap}" value="{rated_count}"></progress>
    </label>
    <a class="button primary" href="/books?order=most_rated">"Find books you've read"</a>
  </div>
}

view StaffPicks(picks: List<PickedOffer>) {
  if picks.is_empty() {
    <p class="empty">
      "The booksellers have no picks for you just now. Have a look along the shelves."
    </p>
  } else {
    <ul class="offers">
      for pick in picks key pick.offer.book.id {
        <OfferCard offer={pick.offer}>
          if pick.picked.id != pick.offer.book.id {
            <p class="detour">
              "The pick is "
              <a href="/books/{pick.picked.id}">{pick.picked.title}</a>
              ", but this one comes first."
            </p>
          }
          <PickCard card={pick.card}/>
        </OfferCard>
      }
    </ul>
  }
}
