// One of the reader's closest matches, and the favorites that they share.
import ../../share/direction { isolated }
import ../../src/regulars { Kindred }
import ./cover { Cover }

const max_covers = 5

pub view KindredCard(kindred: Kindred) {
  live favorites = kindred.favorites

  <li class="card stack kindred">
    <div class="who">
      <MatchRing percent={kindred.percent}/>
      <div>
        <h3><a class="quiet" href="/regulars/{kindred.id}">{isolated(kindred.name)}</a></h3>
        <p class="muted">
          "{kindred.overlap} books in common, "
          {@favorites.size.with_noun("shared favorite", "shared favorites")}
        </p>
      </div>
    </div>
    if @favorites.is_empty() {
      <p class="muted">"So far, you agree on books that one of you didn't love."</p>
    } else {
      <ul class="favorites" aria-label="Favorites that you share with {kindred.name}">
        for book in @favorites.first_items(max_covers) {
          <li>
            <a href="/books/{book.id}" data-tip={isolated(book.title)} aria-label={book.title}>
              <Cover book={book}/>
            </a>
          </li>
        }
      </ul>
    }
  </li>
}

pub view MatchRing(percent: Int) {
  <span class="ring" role="img" aria-label="{percent}% match">
    <svg viewBox="0 0 36 36" aria-hidden="true">
      <circle cx="18" cy="18" r="16"/>
      <circle class="arc" cx="18" cy="18" r="16" pathLength="100" stroke-dasharray="{percent} 100"/>
    </svg>
    <span>"{percent}%"</span>
  </span>
}
