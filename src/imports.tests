import calls
import tasks
import test_tabs { BrowserTab, css }
import server/scenarios { TestClient, anonymous, becomes_true, wait }
import ./catalog
import ./helpers/actions {
  add_books, choose, choose_file, edit_book, give_isbns, import_file, pick, rate,
}
import ./helpers/clients { invited, joined, signed_in }
import ./helpers/stock_lists { austen_rows, counts, cromwell_rows, faulty_rows, upload, upload_of }
import ./main { play }
import ./ratings
import ./series
import ./stock { Details }

// Each book, with its number in its series and its ISBNs.
fn catalog_of(bookseller: TestClient) -> List<Text> {
  bookseller.send(Server.stock.list()).map(row => {
    page = bookseller.send(Server.catalog.book(row.id))
    number: List<Text> = if page.series is some(shelf) { ["#{shelf.number}"] } else { [] }
    ([row.title] + number + page.details.isbns).join(" ")
  })
}

const cromwell_catalog: List<Text> = [
  "Bring Up the Bodies #2",
  "The Mirror and the Light #3 9780007480999",
  "Wolf Hall #1 9780007230181 9780007230204",
]

const wolf_hall = Details { title: "Wolf Hall", author: "Hilary Mantel" }

test "a preview saves nothing, and only confirms its own file" with scenarios {
  play(() => {
    (june, file) = (signed_in("admin"), upload_of(cromwell_rows))
    seen = june.send(Server.imports.preview(file))
    other = upload_of(cromwell_rows.replace("Fiction", "Crime"))
    expect june.send(Server.imports.confirm(other, seen.fingerprint)) fails e
      and e.code == "stale_preview"
    expect catalog_of(june).is_empty() and june.send(Server.series.list()).is_empty()

    june.send(Server.imports.confirm(file, seen.fingerprint))
    expect catalog_of(june) == cromwell_catalog
  })
}

test "neither a reader nor a visitor can preview or import" with scenarios {
  play(() => {
    (june, file) = (signed_in("admin"), upload_of(cromwell_rows))
    seen = june.send(Server.imports.preview(file))
    for (person, kind) in [
      (joined("ann"), calls.CallErrorKind.forbidden),
      (anonymous(), calls.CallErrorKind.signed_out),
    ] {
      expect person.send(Server.imports.preview(file)) fails e and e.kind == kind
      expect person.send(Server.imports.confirm(file, seen.fingerprint)) fails e and e.kind == kind
    }

    expect catalog_of(june).is_empty()
  })
}

test "an import is saved whole or not at all, through a crash or a power cut" with scenarios {
  set_time_limit(2m)
  play(() => {
    (june, file) = (signed_in("admin"), upload_of(cromwell_rows))
    seen = june.send(Server.imports.preview(file))
    reply = simulate(() => june.post_call(Server.imports.confirm(file, seen.fingerprint)))
    is_saved = reply.end == :status(200) or not june.send(Server.series.list()).is_empty()
    expect catalog_of(june) == if is_saved { cromwell_catalog } else { [] }
  })
}

test "of two imports and a form that add a book at once, just one is saved" with scenarios {
  play(() => {
    (june, file) = (signed_in("admin"), upload_of(cromwell_rows))
    confirming = Server.imports.confirm(file, june.send(Server.imports.preview(file)).fingerprint)
    replies = simulate(only: [], () => tasks.map_index(3, i => {
      if i == 0 { june.post_call(Server.stock.add(wolf_hall)) } else { june.post_call(confirming) }
    }))

    expect replies.map(it => it.status()).sorted() == [200, 400, 400]
    expect catalog_of(june)
      == if replies[0].status() == 200 { ["Wolf Hall"] } else { cromwell_catalog }
  })
}

// ## Mistakes that an import doesn't notice

test "a column with another name is ignored, with no warning" with scenarios {
  play(() => {
    june = signed_in("admin")
    file = upload("""
      Title,Author,Genre,ISBN-13,Series Name,Series Number
      Wolf Hall,Hilary Mantel,Fiction,9780007230181,Cromwell,1
      """)
    seen = june.send(Server.imports.preview(file))
    expect counts(seen) == (1, 0, 0, 0) and seen.flagged.is_empty()
    import_file(june, file)
    expect catalog_of(june) == ["Wolf Hall"]
  })
}

test "a row with no ISBN brings back a title that has been corrected" with scenarios {
  play(() => {
    (june, file) = (signed_in("admin"), upload_of("Persuasian,Jane Austen,Romance,,,"))
    import_file(june, file)
    _ = edit_book(june, "persuasian", was => Details { ..was, title: "Persuasion" })

    seen = june.send(Server.imports.preview(file))
    expect counts(seen) == (1, 0, 0, 0) and seen.flagged.is_empty()
    import_file(june, file)
    expect catalog_of(june) == ["Persuasion", "Persuasian"]
  })
}

test "a row with the ISBN of its author's other book means that book" with scenarios {
  play(() => {
    june = signed_in("admin")
    import_file(june, upload_of("Emma,Jane Austen,Romance,9780141439587,,"))
    file = upload_of("Persuasion,Jane Austen,Romance,9780141439587,Novels,1")
    seen = june.send(Server.imports.preview(file))
    expect counts(seen) == (0, 1, 1, 0) and seen.flagged.is_empty()
    import_file(june, file)
    expect catalog_of(june) == ["Emma #1 9780141439587"]
    expect june.send(Server.catalog.book("emma")).series?.name == "Novels"
  })
}

// ## Through the page

// New books, new series, books that gain something, skipped rows and possible duplicates.
fn figures(tab: BrowserTab) -> Text { tab.texts(css(".stats dd")).join(" ") }

fn confirm_in(tab: BrowserTab) {
  tab.click("Confirm the import")
  expect becomes_true(2m, () => tab.is_visible("The import is saved."))
}

test "a bookseller previews a file and imports it, and it then has nothing to add"
    with scenarios, test_tabs {
  play(() => {
    june = signed_in("admin")
    tab = june.open_tab("/desk")
    tab.click("Import")
    expect tab.texts(css(".column-guide dt"))
      == ["Title", "Author", "Genre", "ISBN", "Blurb", "Series", "Number"]
    choose(tab, cromwell_rows)
    expect figures(tab) == "3 1 0 0 0" and catalog_of(june).is_empty()
    confirm_in(tab)
    expect catalog_of(june) == cromwell_catalog

    choose(tab, cromwell_rows)
    expect figures(tab) == "0 0 0 0 0" and tab.is_visible("This file has nothing to add.")
  })
}

test "a possible duplicate is flagged, and books that exist only gain" with scenarios, test_tabs {
  play(() => {
    (june, ann) = (signed_in("admin"), joined("ann"))
    emma = Details { title: "Emma", author: "Jane Austen", genre: :romance }
    for book in [emma, Details { title: "Kindred", author: "Octavia E. Butler" }] {
      _ = june.send(Server.stock.add(book))
    }

    pick(june, "emma", "Perfect.")
    june.send(Server.stock.set_withdrawn("kindred", true))
    rate(ann, "emma", 4, "Between us.", is_private: true)
    rating = ann.send(Server.ratings.mine("emma"))
    rows = """
      EMMA,Jane Austen,Fiction,9780141439587,,
      Kindred,Octavia E. Butler,Science fiction,9780807083697,,
      ,,,,,
      Emma,"Austen, Jane",Fiction,9780199535521,,
      """

    tab = june.open_tab("/desk/import")
    choose(tab, rows)
    expect figures(tab) == "1 0 2 0 1"
    expect tab.texts(css(".flagged tbody tr")) == ["5 Emma Austen, Jane Jane Austen"]
    give_isbns(june, "emma", ["9780199535521"])
    choose(tab, rows)
    expect figures(tab) == "0 0 2 0 0" and tab.count(css(".flagged")) == 0

    confirm_in(tab)
    (page, kindred) =
      (ann.send(Server.catalog.book("emma")), ann.send(Server.catalog.book("kindred")))
    expect page.details == Details { ..emma, isbns: ["9780141439587", "9780199535521"] }
    expect page.pick?.note == "Perfect." and ann.send(Server.ratings.mine("emma")) == rating
    expect ann.open_tab("/").count(css(".offer")) == 0
    expect kindred.is_withdrawn and kindred.details.isbns == ["9780807083697"]
  })
}

test "two new books with one title are flagged, until they're imported" with scenarios, test_tabs {
  play(() => {
    file = """
      title,author,genre
      Emma,Jane Austen,Romance
      EMMA,Jane Austen,Romance
      Emma,"Austen, Jane",Romance
      """

    tab = signed_in("admin").open_tab("/desk/import")
    choose_file(tab, file)
    expect figures(tab) == "2 0 0 0 2"
    expect tab.texts(css(".flagged tbody tr"))
      == ["2 Emma Jane Austen Austen, Jane", "4 Emma Austen, Jane Jane Austen"]

    confirm_in(tab)
    choose_file(tab, file)
    expect figures(tab) == "0 0 0 0 0" and tab.count(css(".flagged")) == 0
  })
}

test "each skipped row is listed, and the rest are imported" with scenarios, test_tabs {
  play(() => {
    june = signed_in("admin")
    import_file(june, upload_of(austen_rows))
    tab = june.open_tab("/desk/import")
    choose(tab, faulty_rows)
    expect tab.texts(css(".stats div")) == [
      "New books 1",
      "New series 0",
      "Books that gain something 0",
      "Skipped rows 5",
      "Possible duplicates 0",
    ]
    expect tab.texts(css(".skipped tbody tr")) == [
      "2 Persuasion Its ISBN belongs to Emma by Jane Austen.",
      "3 Piranesi “9781526622427” isn't an ISBN. Check its digits.",
      "4 Salt Fat Acid Heat “Cookery” isn't one of the genres.",
      "5 Beowulf It needs an author of up to 100 characters.",
      "6 Dune It has a series, but no number.",
    ]

    confirm_in(tab)
    expect catalog_of(june) == ["Emma 9780141439587", "Persuasion", "Piranesi"]
  })
}

test "a preview that the catalog has overtaken saves nothing, and is replaced"
    with scenarios, test_tabs {
  play(() => {
    (june, (kit, _)) = (signed_in("admin"), invited("kit", :staff))
    tab = june.open_tab("/desk/import")
    choose(tab, cromwell_rows)
    _ = kit.send(Server.stock.add(wolf_hall))
    tab.click("Confirm the import")
    wait(1s)
    expect tab.has_text(
      css(".alert"),
      "The catalog has changed since your preview, so nothing was saved.",
    )
    expect figures(tab) == "2 1 1 0 0" and catalog_of(june) == ["Wolf Hall"]

    add_books(kit, ["Emma"])
    confirm_in(tab)
    expect catalog_of(june) == (cromwell_catalog + ["Emma"]).sorted()
  })
}

test "an import that's sent again is saved once, and said to be" with scenarios, test_tabs {
  play(() => {
    june = signed_in("admin")
    tab = june.open_tab("/desk/import")
    tab.set_network(:lost_reply(1))
    choose(tab, cromwell_rows)
    expect becomes_true(2m, () => figures(tab) == "3 1 0 0 0")
    tab.set_network(each(:lost_reply(1), :lost_request(1), :repeat(5s)))
    confirm_in(tab)
    wait(10s)
    expect catalog_of(june) == cromwell_catalog and figures(tab) == "3 1 0 0 0"
  })
}

test "a file that's refused whole takes the last preview away, and says why"
    with scenarios, test_tabs {
  play(() => {
    tab = signed_in("admin").open_tab("/desk/import")
    choose(tab, cromwell_rows)
    tab.add_file("other.csv", "text/csv", "title,genre\nEmma,Romance")
    tab.drop_files(css(".drop-zone"), ["other.csv"])
    wait(1s)
    expect tab.has_text(css(".alert"), "This file has no author column.")
    expect not tab.is_visible("Confirm the import")
  })
}

test "a reader isn't shown the screen" with scenarios, test_tabs {
  play(() => {
    tab = joined("ann").open_tab("/desk/import")
    expect tab.count(css(".error-page")) == 1 and not tab.is_visible("Choose a stock list")
  })
}
