import tasks
import test_tabs { BrowserTab, css }
import server/scenarios { TestClient, becomes_true, wait }
import ./for_you { first_screen }
import ./helpers/actions { import_file, joined_with, pick, rate }
import ./helpers/clients { signed_in }
import ./helpers/sample {
  add_mark, add_pick, add_rating, add_reader, add_rows, state_with, withdraw,
}
import ./helpers/stock_lists { upload_of }
import ./main { play }
import ./state { State }

// Ann has given three stars to three books, whose authors have no others.
const unloved_rows = "Ada,Nabokov,Fiction,,,\nKim,Kipling,Fiction,,,\nNana,Zola,Fiction,,,"
const unloved = "ada 3, kim 3, nana 3"

// Each line of `catalog` is like "Jane Austen: Emma, Persuasion".
fn rows_of(catalog: Str) -> Text {
  rows = catalog.lines().flat_map(line => {
    (author, some(titles)) = line.cut(':') else never
    titles.split(',').list().map(title => "{title},\"{author}\",Fiction,,,")
  })

  (rows + [unloved_rows]).join("\n")
}

fn shop_with(catalog: Str) -> State {
  var db = state_with(rows_of(catalog))
  add_reader(edit db, "ann", unloved)
  db
}

fn rate_on(edit db: State, day: Int, book_id: Str, stars: Stars) {
  add_rating(edit db, "ann", book_id, stars, Moment.epoch() + 24h * day)
}

// Each card's book, and its reason.
fn section(db: State, reader_id: Str = "ann") -> List<Text> {
  first_screen(db, reader_id).by_authors
    .map(it => { "{it.offer.book.title} for {it.loved.title} {it.stars}" })
}

test "five stars come before four, and then the newest rating" {
  var db = shop_with("""
    Toni Morrison: Beloved, Sula
    Jane Austen: Emma, Persuasion
    Kazuo Ishiguro: Klara and the Sun, Never Let Me Go
    """)
  rate_on(edit db, 1, "beloved", 5)
  rate_on(edit db, 2, "klara-and-the-sun", 5)
  rate_on(edit db, 3, "persuasion", 4)
  expect section(db)
    == ["Never Let Me Go for Klara and the Sun 5", "Sula for Beloved 5", "Emma for Persuasion 4"]

  rate_on(edit db, 4, "sula", 2)
  expect section(db) == ["Never Let Me Go for Klara and the Sun 5", "Emma for Persuasion 4"]
}

test "ratings that tie go by title, as the catalog orders them" {
  var db = shop_with("A: Part 10, Ten\nB: part 9, Nine\nC: Étude, Study")
  add_reader(edit db, "ann", "part-10 5, part-9 5 private, etude 5")
  expect section(db) == ["Study for Étude 5", "Nine for part 9 5", "Ten for Part 10 5"]
}

test "authors are the same if their names look alike, and a newcomer has no section" {
  var db = shop_with("Jane Austen: Persuasion\nAusten, Jane: Emma\nJANE AUSTEN: Sanditon")
  rate_on(edit db, 1, "persuasion", 5)
  expect section(db) == ["Sanditon for Persuasion 5"]

  add_reader(edit db, "cy", "persuasion 5, ada 5")
  expect section(db, "cy").is_empty()
  add_reader(edit db, "cy", "kim 3")
  expect section(db, "cy") == ["Sanditon for Persuasion 5"]
}

test "there are six at most, and an author with nothing to offer doesn't use one up" {
  catalog = List.filled_by(7, i => "Writer {i + 1}: Read {i + 1}, Other {i + 1}").join("\n")
  var db = shop_with("{catalog}\nWriter 8: Read 8")
  for day in 1..=8 { rate_on(edit db, day, "read-{day}", 5) }
  expect section(db) == [7, 6, 5, 4, 3, 2].map(day => "Other {day} for Read {day} 5")
}

test "a withdrawn book can be a reason, but is never offered" {
  var db = shop_with("Jane Austen: Emma, Persuasion, Sanditon")
  rate_on(edit db, 1, "persuasion", 5)
  for id in ["emma", "persuasion"] { withdraw(edit db, id) }
  expect section(db) == ["Sanditon for Persuasion 5"]
}

test "a match's book isn't offered again, but a staff pick that isn't shown may be" {
  var db = shop_with("Jane Austen: Emma, Lady Susan, Persuasion, Sanditon")
  rate_on(edit db, 1, "persuasion", 5)
  add_pick(edit db, "lady-susan", Moment.epoch())
  add_reader(edit db, "bo", "{unloved}, emma 5")
  expect first_screen(db, "ann").recommendations.map(it => it.offer.book.id) == ["emma"]
  expect section(db) == ["Lady Susan for Persuasion 5"]
}

const saga_rows = "One,Al,Crime,,Saga,1\nTwo,Bo,Crime,,Saga,2\nThree,Cy,Crime,,Saga,3"

// Ann loved a book by each of Bo and Cy. They wrote the second and third books of Al's series.
fn shared_saga() -> State {
  var db = shop_with("Bo: Bees, Wasps\nCy: Cats, Yaks")
  expect add_rows(edit db.shop, saga_rows).is_empty()
  add_reader(edit db, "ann", "bees 5, cats 4")
  db
}

test "a sequel gives way to the first unrated book, which is offered once" {
  var db = shared_saga()
  expect section(db) == ["One for Bees 5", "Yaks for Cats 4"]
  expect first_screen(db, "ann").by_authors.map(it => it.sequel?.title) == [some("Two"), none]

  rate_on(edit db, 1, "one", 1)
  expect section(db) == ["Two for Bees 5", "Yaks for Cats 4"]
  rate_on(edit db, 2, "two", 3)
  expect section(db) == ["Wasps for Bees 5", "Three for Cats 4"]
}

test "a series is passed over if its next book is withdrawn, turned down or on the screen" {
  var db = shared_saga()
  match each(0..3) {
    0 => withdraw(edit db, "one")
    1 => add_mark(edit db, "ann", "one", :passed)
    else => add_pick(edit db, "three", Moment.epoch())
  }

  expect section(db) == ["Wasps for Bees 5", "Yaks for Cats 4"]
}

// A test counts work and not real time, so this limit is the same on every machine.
test "a long series that has nothing to offer is only read once" {
  var db = shop_with("Bo: Bees, Wasps")
  rows = List.filled_by(1_000, i => "Part {i + 1},Bo,Crime,,Saga,{i + 1}").join("\n")
  expect add_rows(edit db.shop, rows).is_empty()
  rate_on(edit db, 1, "bees", 5)
  add_mark(edit db, "ann", "part-1", :passed)
  expect tasks.isolated(limits: tasks.Limits { cpu: :total(100ms) }, () => section(db))
    == ["Wasps for Bees 5"]
}

// ## Through the page

// Returns the bookseller and Ann.
fn import_for_ann(catalog: Str) -> (TestClient, TestClient) {
  june = signed_in("admin")
  import_file(june, upload_of(rows_of(catalog)))
  (june, joined_with("ann", unloved))
}

const heading = "More by authors you loved"

fn cards(tab: BrowserTab) -> List<Text> { tab.texts(css(".by-authors :is(h3, .why p)")) }

test "the section follows a private rating, and what others have loved" with scenarios, test_tabs {
  play(() => {
    (_, ann) = import_for_ann("Jane Austen: Emma, Mansfield Park, Persuasion")
    rate(ann, "persuasion", 5, is_private: true)
    tab = ann.open_tab("/")
    expect tab.is_visible(heading) and cards(tab) == ["Emma", "You gave Persuasion five stars."]
    expect tab.attribute(css(".by-authors .why a"), "href") == "/books/persuasion"

    _ = joined_with("cy", "mansfield-park 5 private")
    tab.reload()
    expect cards(tab)[0] == "Emma"

    _ = joined_with("bo", "mansfield-park 4")
    expect becomes_true(5s, () => {
      cards(tab) == ["Mansfield Park", "You gave Persuasion five stars."]
    })

    rate(ann, "persuasion", 3, is_private: true)
    expect becomes_true(5s, () => not tab.is_visible(heading) and tab.count(css(".offer")) == 0)
  })
}

test "a card comes below the staff picks, and has their buttons" with scenarios, test_tabs {
  play(() => {
    (june, ann) = import_for_ann("Jane Austen: Emma, Lady Susan, Persuasion, Sanditon")
    rate(ann, "persuasion", 5)
    wait(24h)
    rate(ann, "lady-susan", 4)
    pick(june, "emma", "Perfect.")
    tab = ann.open_tab("/")
    expect tab.texts(css(".books :is(h2, h3)")) == ["Emma", heading, "Sanditon"]
    expect cards(tab) == ["Sanditon", "You gave Persuasion five stars."]

    for is_wanted in ["true", "false"] {
      tab.click("Want to read Sanditon")
      tab.reload()
      expect tab.attribute("Want to read Sanditon", "aria-pressed") == is_wanted
    }

    if each(true, false) {
      tab.click("Not for me: Sanditon")
    } else {
      tab.click("I've read Sanditon")
      tab.click(css("input[value='2']"))
      tab.click("Save")
    }

    expect tab.texts(css(".books :is(h2, h3)")) == ["Emma"]
  })
}

test "a card for someone else's book says which sequel it leads to" with scenarios, test_tabs {
  play(() => {
    (june, ann) = import_for_ann("Bo: Bees")
    import_file(june, upload_of(saga_rows))
    rate(ann, "bees", 4)
    expect cards(ann.open_tab("/"))
      == ["One", "You gave Bees four stars.", "Bo also wrote Two, but this one comes first."]
  })
}
