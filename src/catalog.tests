import tasks
import test_tabs { css }
import server/scenarios { TestClient, anonymous, wait }
import ./helpers/actions { add_books, give_isbns, rate }
import ./helpers/clients { joined, signed_in }
import ./helpers/sample { add_book, state_with }
import ./main { play }
import ./stock { Details }

test "a reader searches by title, author and genre, and opens a book" with scenarios, test_tabs {
  play(() => {
    sam = signed_in("admin")
    add_books(sam, ["Zola's Paris", "Emma"])
    germinal = Details { title: "Germinal", author: "Émile Zola", genre: :history, blurb: "Coal." }
    _ = sam.send(Server.stock.add(germinal))
    tab = joined("ann").open_tab("/books")
    expect tab.texts(css(".wall h3")) == ["Emma", "Germinal", "Zola's Paris"]

    tab.type("Search", "zola")
    wait(1s)
    expect tab.texts(css(".wall h3")) == ["Germinal", "Zola's Paris"] and tab.is_visible("2 books")
    tab.type("Genre", "Crime")
    expect tab.has_text(css(".empty"), "No books were found.")
    tab.type("Genre", "History")
    tab.type("Search", "emile germ")
    wait(1s)
    tab.click("Germinal")
    expect tab.is_visible("by Émile Zola") and tab.is_visible("Coal.")
  })
}

test "a whole ISBN finds its book, in either form, while it's listed" with scenarios {
  play(() => {
    (june, ann) = (signed_in("admin"), joined("ann"))
    add_books(june, ["Emma", "Kim"])
    give_isbns(june, "emma", ["0-14-143958-0"])
    words: Text = each("978-0-14-143958-7", "0141439580", "0 14 143958 0")
    expect titles_found(ann, Search { words }) == ["Emma"]
    expect titles_found(ann, Search { words, genre: :crime }).is_empty()
    for other in ["978014143958", "080442957X"] {
      expect titles_found(ann, Search { words: other }).is_empty()
    }

    june.send(Server.stock.set_withdrawn("emma", true))
    expect titles_found(ann, Search { words }).is_empty()
  })
}

fn titles_found(reader: TestClient, search: Search) -> List<Text> {
  reader.send(Server.catalog.browse(search)).books.map(tile => copy tile.jacket.title)
}

test "a long catalog comes in pages, and a new search starts at the first"
    with scenarios, test_tabs {
  play(() => {
    sam = signed_in("admin")
    add_books(sam, List.filled_by(26, i => "Volume {i + 1}"))
    tab = sam.open_tab("/books?page=99")
    expect tab.texts(css(".wall h3")) == ["Volume 25", "Volume 26"] and tab.is_visible("26 books")
    tab.type("Search", "volume")
    wait(1s)
    expect tab.count(css(".wall h3")) == 24
  })
}

test "a visitor sees no books, and a wrong address is explained" with scenarios, test_tabs {
  play(() => {
    expect anonymous().send(Server.catalog.browse(Search {})) fails e and e.kind is :signed_out
    expect joined("ann").open_tab("/books/emma").is_visible("That book isn't in the catalog.")
  })
}

test "the wall shows averages and the reader's own stars, in each order" with scenarios, test_tabs {
  play(() => {
    add_books(signed_in("admin"), ["Ada", "Dune", "Emma", "Kim"])
    (ann, bo, cy) = (joined("ann"), joined("bo"), joined("cy"))
    for (book_id, stars) in [("dune", 5), ("emma", 3), ("kim", 4)] { rate(bo, book_id, stars) }
    for (book_id, stars) in [("emma", 2), ("kim", 5)] { rate(cy, book_id, stars) }
    rate(ann, "emma", 3)
    rate(ann, "ada", 5, is_private: true)

    tab = ann.open_tab("/books")
    expect tab.texts(css(".figures"))
      == ["You: 5 ★", "★ 5.0 (1) Rate", "★ 2.7 (3) You: 3 ★", "★ 4.5 (2) Rate"]
    tab.type("Order", "Most loved")
    expect tab.texts(css(".wall h3")) == ["Kim", "Dune", "Ada", "Emma"]
    tab.type("Order", "Most rated")
    expect tab.texts(css(".wall h3")) == ["Emma", "Kim", "Dune", "Ada"]
  })
}

test "a newcomer rates several books without leaving the wall" with scenarios, test_tabs {
  play(() => {
    add_books(signed_in("admin"), ["Ada", "Dune"])
    tab = joined("ann").open_tab("/books")
    for (title, stars) in [("Dune", 2), ("Ada", 5)] {
      tab.click("Rate {title}")
      expect tab.is_visible("Choose your stars")
      tab.click(css("input[value='{stars}']"))
      tab.click("Save")
    }

    expect tab.texts(css(".figures")) == ["★ 5.0 (1) You: 5 ★", "★ 2.0 (1) You: 2 ★"]
  })
}

test "an author's listed books come in the same order as in the catalog" {
  var db = state_with("""
    Volume 10,Jo Lee,Crime,,,
    Volume 9,JO  LEE,Crime,,,
    Émile,Jo Lee,Crime,,,
    Emile,Jo Lee,Crime,,,
    Zoo,Jo Lee,Crime,,,
    Gone,Jo Lee,Crime,,,
    Longer,Jo Leeson,Crime,,,
    Shorter,Jo,Crime,,,
    """)
  sample.add_reader(edit db, "bo", "zoo 4, volume-10 5 private, volume-9 3, gone 5")
  sample.withdraw(edit db, "gone")
  hers = best_loved_by(db.shop, db.shop.book("zoo").author_key())
  expect hers == ["zoo", "emile", "emile-2", "volume-9", "volume-10"]
  expect matching_ids(db.shop, Search { order: :best_loved }).filter(id => hers.has(id)) == hers
}

// ## What a search costs

fn shop_of(titles: [Text]) -> Shop {
  var db = State {}
  for title in titles { add_book(edit db, title) }
  db.shop
}

// A test counts work and not real time, so this limit is the same on every machine.
fn found_quickly(shop: Shop, words: Text) -> List<Text> {
  tasks.isolated(limits: tasks.Limits { cpu: :total(200ms) }, () => matching_ids(shop, Search {
    words,
  }))
}

test "a search that repeats a word is as quick as any other" {
  shop = shop_of(List.filled_by(500, i => "Volume {i}"))
  expect found_quickly(shop, "e ".repeat(10_000)).size == 500
}

const pieces: List<Text> = ["e", "É", "VOL", "ume", "1", "23", "writer", "’", "zz", " ", "\t", ""]

type Piece = Int where 0 <= it < 12

// Searches of tens of kilobytes: of many words, of one, of blanks, or of words that all differ.
test "any search finds the books that have each of its words, and takes little work" (
  drawn: [Piece; 3],
) {
  titles = List.filled_by(500, i => "Volume {i}")
  (shop, phrase) = (shop_of(titles), drawn.map(i => copy pieces[i]).join(each("", " ")))
  words = each(
    phrase,
    "{phrase} ".repeat(3_000),
    phrase.repeat(3_000),
    phrase + " ".repeat(30_000),
    List.filled_by(3_000, i => "{phrase}{i}").join(" "),
  )

  // The plain model tries one word at a time on the books that are left. None has a long word.
  var expected = copy titles
  for word in Set.of(words.words().list()) {
    expected.retain(title => word.size < 100 and text_search.contains("{title} A. Writer", word))
  }

  expect found_quickly(shop, words) == expected
}
