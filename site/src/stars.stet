// Stars, to read and to choose.
import editing { Draft }
import icons { Icon }
import ../../src/shop { Stars }
import ../../src/tally { Tally }

pub view StarRow(stars: Int) {
  <span class="stars" role="img" aria-label={stars.with_noun("star", "stars")}>
    {"★".repeat(stars)}<span class="unlit">{"☆".repeat(5 - stars)}</span>
  </span>
}

pub fn average_text(tally: Tally) -> Text {
  "{tally.average_tenths / 10}.{tally.average_tenths % 10}"
}

pub view PrivateBadge() {
  <span class="badge"><Icon name={icons.lock}/>"Private"</span>
}

// These keep everyone's scale alike, which the matches depend on.
table meaning(stars: Int) -> Str {
  1    => "Disliked it"
  2    => "Not much"
  3    => "Liked it"
  4    => "Loved it"
  5    => "Adored it"
  else => "Choose your stars"
}

pub view StarPicker(edit stars: Draft<Stars>) {
  live chosen = @stars.value() else 0

  <fieldset class="picker" aria-label="Your stars">
    for count in 1..=5 {
      <label class.lit={count <= @chosen}>
        <input
          class="sr-only"
          type="radio"
          name="stars"
          value="{count}"
          checked={edit @stars}
          aria-label={count.with_noun("star", "stars")}
          required
        />
        <span aria-hidden="true">
          if count <= @chosen { "★" } else { "☆" }
        </span>
      </label>
    }
    <span class="muted meaning">{meaning(@chosen)}</span>
  </fieldset>
}
