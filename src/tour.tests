// A shop with realistic contents, for a walk through every screen and for taking screenshots.
import test_tabs { css }
import text_search
import server/scenarios { TestClient, wait }
import ../share/genres { Genre }
import ./helpers/actions { add_series, choose, pick, rate }
import ./helpers/clients { invited, rename_to }
import ./helpers/stock_lists { faulty_rows }
import ./main { play }
import ./reading_list
import ./regulars
import ./roles { Role }
import ./shop { Stars, UserName }
import ./stock { Details }

// Each line has a title, an author and a genre, and then the stars that each regular gave.
const catalog_text = """
  A Wizard of Earthsea|Ursula K. Le Guin|fantasy|5 5 4 . 2
  The Tombs of Atuan|Ursula K. Le Guin|fantasy|. 4 . . .
  The Farthest Shore|Ursula K. Le Guin|fantasy|. 5 5 . .
  Piranesi|Susanna Clarke|fantasy|5 5 5 3 2
  Wolf Hall|Hilary Mantel|fiction|. 4 . 5 5
  Bring Up the Bodies|Hilary Mantel|fiction|. . 5 5 4
  The Remains of the Day|Kazuo Ishiguro|fiction|4 5 4 4 .
  Small Things Like These|Claire Keegan|fiction|. 5 5 4 3
  Drive Your Plow Over the Bones of the Dead|Olga Tokarczuk|crime|. . 4 . 2
  The Thursday Murder Club|Richard Osman|crime|2 2 . 3 5
  The Living Mountain|Nan Shepherd|nature|5 . 5 4 .
  H is for Hawk|Helen Macdonald|memoir|4 4 . 4 .
  Kindred|Octavia E. Butler|science_fiction|. 5 . . 4
  Persuasion|Jane Austen|romance|3 . 3 . 5
  Jonathan Strange & Mr Norrell|Susanna Clarke|fantasy|. . . . .
  Klara and the Sun|Kazuo Ishiguro|fiction|. . . . .
  """

const reader_names = ["Nora Quinn", "Tomás Reyes", "Priya Nair", "Walter Oduya", "Maggie Lindqvist"]

const remarks = [
  "I missed my stop twice.",
  "",
  "Quiet, exact and much funnier than I'd been told. I've already lent my copy out, and I doubt that I'll see it again.",
  "Slow to start, and then I couldn't put it down.",
]

// Returns the bookseller and the first regular, who has a private rating and a reading list.
pub fn open_for_business() -> (TestClient, TestClient) {
  june = welcome("June Park", :staff)
  readers = reader_names.map(name => welcome(name, :member))
  for number, line in catalog_text.lines() { stock_and_rate(june, readers, number, line) }
  add_series(june, "Earthsea", ["a-wizard-of-earthsea", "the-tombs-of-atuan", "the-farthest-shore"])
  add_series(june, "Thomas Cromwell", ["wolf-hall", "bring-up-the-bodies"])
  pick(june, "bring-up-the-bodies", "You know how it ends, and your heart still pounds.")
  pick(
    june,
    "piranesi",
    "Go in knowing nothing. I've pressed this on forty people, with no complaints.",
  )
  rate(readers[0], "the-living-mountain", 5, "Made me cry on the bus.", is_private: true)
  readers[0].send(Server.reading_list.set_mark("kindred", :wanted))
  (june, copy readers[0])
}

fn welcome(name: Str, role: Role) -> TestClient {
  (person, _) = invited(text_search.fold(name.cut(' ').0), role)
  rename_to(person, UserName(name))
  person
}

fn stock_and_rate(bookseller: TestClient, readers: [TestClient], number: Int, line: Str) {
  [title, author, genre, ratings] = line.split('|').list() else never
  blurb = "{title} is one of those books that customers come back to tell us about."
  details = Details { title, author, genre: Genre.from_name(genre) else never, blurb }
  id = bookseller.send(Server.stock.add(details))
  for i, word in ratings.words().list() {
    stars = word.to_int() else continue
    rate(
      readers[i],
      id,
      Stars(stars),
      if stars >= 4 { remarks[(number + i) % remarks.size] } else { "" },
    )
    wait(7m)
  }
}

test "every screen fits a phone" with scenarios, test_tabs {
  set_time_limit(2m)
  play(() => {
    (june, nora) = open_for_business()
    match_id = nora.send(Server.regulars.list()).closest[0].id
    expect_to_fit_phone(nora, ["/", "/books", "/books/wolf-hall", "/board", "/shelf", "/account"])
    expect_to_fit_phone(nora, ["/regulars", "/regulars/{match_id}", "/shelf?part=wanted"])
    expect_to_fit_phone(june, ["/", "/books/wolf-hall", "/desk", "/desk/series", "/desk/people"])

    tab = june.open_tab("/desk/import")
    tab.resize(360, 740)
    choose(tab, "{faulty_rows}\nKindred,Butler,Fiction,,,\n{"x".repeat(150)},A,Crime,,Dune,2")
    expect tab.is_visible("Confirm the import") and not tab.overflows_horizontally(css("html"))
  })
}

fn expect_to_fit_phone(person: TestClient, addresses: List<Text>) {
  tab = person.open_tab("/")
  tab.resize(360, 740)
  for address in addresses {
    tab.visit(address)
    expect tab.is_visible("Sign out") and not tab.overflows_horizontally(css("html"))
  }
}
