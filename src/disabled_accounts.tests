import random
import tasks
import test_tabs { css }
import server/scenarios { TestClient, anonymous, becomes_true, kill, start, wait }
import server/two_worlds
import ./catalog { Search }
import ./for_you
import ./helpers/actions {
  add_books, add_series, first_rating, import_file, joined_with, offered, pick, rate,
}
import ./helpers/clients { id_of, invited, joined, signed_in }
import ./helpers/stock_lists { upload_of }
import ./main { play }
import ./people
import ./ratings { Opinion }
import ./reading_list
import ./regulars
import ./reviews
import ./shop { Stars }

const favorites = "emma 5, persuasion 5, piranesi 5"

// Returns June, who is a bookseller.
fn stock_and_pick_nana() -> TestClient {
  (june, _) = invited("june", :staff)
  add_books(june, ["Emma", "Kindred", "Nana", "Persuasion", "Piranesi"])
  pick(june, "nana", "Read it.")
  june
}

fn set_disabled(bookseller: TestClient, login: Str, is_disabled: Bool) {
  bookseller.send(Server.people.set_disabled(id_of(bookseller, login), is_disabled))
}

fn screens_of(reader: TestClient, bo_id: Text) -> Screens {
  Screens {
    for_you: reader.send(Server.for_you.page()),
    regulars: reader.send(Server.regulars.list()),
    bo: reader.send(Server.regulars.one(bo_id)),
    board: reader.send(Server.reviews.board(none)),
    wall: reader.send(Server.catalog.browse(Search { order: :best_loved })),
  }
}

data Screens {
  for_you: for_you.ForYou,
  regulars: regulars.Regulars,
  bo: regulars.Profile,
  board: reviews.Board,
  wall: catalog.Results,
}

test "a disabled reader's ratings are gone from every page, until he's enabled"
    with scenarios, test_tabs {
  set_time_limit(2m)
  play(() => {
    (june, ann) = (stock_and_pick_nana(), joined_with("ann", favorites))
    rate(joined_with("bo", favorites), "kindred", 5, "Buy it at my site")
    _ = joined_with("cy", favorites)
    (bo_id, tab) = (id_of(june, "bo"), ann.open_tab("/"))
    before = screens_of(ann, bo_id)
    expect before.for_you.closest.map(it => it.percent) == [80, 80]
    expect offered(tab) == ["Kindred"]

    set_disabled(june, "bo", true)
    expect becomes_true(5s, () => offered(tab) == ["Nana"])
    if each(false, true) {
      kill()
      start([])
    }

    tab.visit("/regulars")
    expect tab.texts(css(".kindred")) == ["80% cy 3 books in common, 3 shared favorites"]
    expect not tab.is_visible("Everyone else")
    tab.visit("/books/kindred")
    expect tab.is_visible("Nobody has shared a rating of this book yet.")
    tab.visit("/books/emma")
    expect tab.texts(css(".average")) == ["5.0 from 2 shared ratings"]
    tab.visit("/board")
    expect tab.has_text(css(".empty"), "Nothing is pinned up yet.")
    tab.visit("/regulars/{bo_id}")
    expect tab.is_visible("0 shared ratings")
      and tab.is_visible("You need 3 books in common to be compared.")

    wait(1h)
    set_disabled(june, "bo", false)
    expect screens_of(ann, bo_id) == before
  })
}

test "the ninth match takes the place of one who's disabled" with scenarios {
  play(() => {
    (june, ann) = (stock_and_pick_nana(), joined_with("ann", favorites))
    _ = joined_with("closest", favorites)
    for number in 2..=8 {
      _ = joined_with("match-{number}", "emma 5, persuasion 5, piranesi 4")
    }

    _ = joined_with("ninth", "emma 5, persuasion 4, piranesi 4, kindred 5")
    expect ann.send(Server.for_you.page()).recommendations.is_empty()

    set_disabled(june, "closest", true)
    page = ann.send(Server.for_you.page())
    expect page.closest.map(it => it.percent) == [75, 75, 75, 75, 75, 75, 75, 70]
    expect page.recommendations.map(it => it.offer.book.id) == ["kindred"]
  })
}

test "a disabled bookseller's staff picks stay" with scenarios {
  play(() => {
    (_, admin) = (stock_and_pick_nana(), signed_in("admin"))
    set_disabled(admin, "june", true)
    picks = admin.send(Server.for_you.page()).picks
    expect picks.map(it => "{it.offer.book.id} by {it.card.bookseller}") == ["nana by june"]
  })
}

// This is played with Bo's ratings and without them. A reader, the admin and a visitor then make
// every call but the one that enables him, including any that's added later.
test "nobody can tell whether a disabled reader had rated anything" with scenarios {
  set_time_limit(5m)
  two_worlds.run(play, except: ["POST /_calls/people/set_disabled"], worlds => {
    (june, ann, bo) = (stock_and_pick_nana(), joined_with("ann", favorites), joined("bo"))

    // This shows the test how to call the routes that change a series, and how to import.
    add_series(june, "Saga", ["emma", "kindred"])
    import_file(june, upload_of("Emma,A. Writer,Fiction,,,"))

    // The test needs someone who can tell the worlds apart, so June makes a private note.
    _ = worlds.secretly(owner: june, outsiders: [ann, signed_in("admin"), anonymous()], () => {
      for id in ["emma", "persuasion", "piranesi", "kindred"] { rate(bo, id, 5, "Buy {id}.") }
      june.post_call(Server.reading_list.set_mark("emma", :wanted))
    })

    set_disabled(june, "bo", true)
  })
}

type Deed = share | keep_private | disable | enable | restart

test "a book shows just the ratings of those who are enabled, as they were saved" (seed: u32)
    with scenarios {
  set_time_limit(2m)
  play(() => {
    (june, logins) = (stock_and_pick_nana(), ["ann", "bo"])
    for login in logins { rate(joined(login), "emma", 3, "Fine.") }
    var saved = logins.map(login => post_by(june, login)), is_enabled = [true, true]
    var rng = random.new(seed)
    for _ in 0..30 {
      (number, deed) = (rng.below(2), Deed.all[rng.below(Deed.all.size)])
      login = logins[number]
      wait(1m)
      match deed {
        :disable | :enable => {
          is_enabled[number] = deed is :enable
          set_disabled(june, login, deed is :disable)
        }
        :restart => {
          kill()
          start([])
        }
        :share if is_enabled[number] => {
          stars = Stars(1 + rng.below(5))
          rate(signed_in(login), "emma", stars)
          saved[number] = post_by(june, login)
          expect saved[number]?.stars == stars
        }
        :keep_private if is_enabled[number] => {
          rate(signed_in(login), "emma", 1, is_private: true)
          saved[number] = none
        }
        else => {}
      }

      for i, it in logins {
        expect post_by(june, it) == if is_enabled[i] { saved[i] } else { none }
      }
    }
  })
}

fn post_by(bookseller: TestClient, name: Str) -> reviews.Post? {
  bookseller.send(Server.reviews.of_book("emma")).posts.first_where(it => it.reader == name)
}

test "a review that's sent just as its writer is disabled isn't shown" with scenarios {
  play(() => {
    (june, (bo, bo_id)) = (stock_and_pick_nana(), invited("bo"))
    review = Opinion { stars: 5, review: "Buy it at my site", is_private: false }
    simulate(only: [], () => {
      replies = tasks.map_index(2, i => match i {
        0 => bo.post_call(first_rating("emma", review))
        else => june.post_call(Server.people.set_disabled(bo_id, true))
      })

      expect replies[1].status() == 200 and post_by(june, "bo") is none
      set_disabled(june, "bo", false)
      expect (post_by(june, "bo") is not none) == (replies[0].status() == 200)
    })
  })
}
