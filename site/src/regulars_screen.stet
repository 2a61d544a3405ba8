// The reader's closest matches, and then everyone else.
import avatar { Avatar }
import ../../share/direction { isolated }
import ../../share/taste_limits { max_matches, min_match_percent, min_overlap }
import ../../src/regulars { Regular }
import ./kindred { KindredCard }
import ./layout { Shell }

view RegularsScreen() at "/regulars" in Shell {
  live everyone = await Server.regulars.list()

  <title>"Regulars"</title>
  <hgroup>
    <h1>"Regulars who read like you"</h1>
    <p>"Your closest matches, and the favorites that you share."</p>
  </hgroup>
  if @everyone.closest.is_empty() {
    <p class="empty">"No close matches yet. Each book that you rate is another chance of one."</p>
  } else {
    <ul class="cards">
      for kindred in @everyone.closest { <KindredCard kindred={kindred}/> }
    </ul>
  }
  <HowItWorks/>
  if not @everyone.others.is_empty() {
    <section>
      <h2>"Everyone else"</h2>
      <ul class="list">
        for regular in @everyone.others { <RegularRow regular={regular}/> }
      </ul>
    </section>
  }
}

view RegularRow(regular: Regular) {
  <li>
    <Avatar name={regular.name} aria-hidden="true"/>
    <div>
      <a class="quiet" href="/regulars/{regular.id}">{isolated(regular.name)}</a>
      <small>{regular.rating_count.with_noun("shared rating", "shared ratings")}</small>
    </div>
    <span class="muted likeness">
      if regular.percent is some(percent) { "{percent}% match" } else { "Too few in common" }
    </span>
  </li>
}

view HowItWorks() {
  <details>
    <summary>"How are matches worked out?"</summary>
    <div class="stack short-form">
      <p>
        "Once you and another reader have rated {min_overlap} of the same books, we compare your stars. "
        "The closer they are, and the more books they cover, the better the match. "
        "Your closest matches are the best {max_matches} who reach {min_match_percent}%."
      </p>
      <p>
        "Your private ratings count when we find your matches, and never when we find anyone else's."
      </p>
    </div>
  </details>
}
