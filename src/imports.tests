import tasks
import server/scenarios { TestClient, anonymous }
import ./account { joined, signed_in }
import ./catalog
import ./import_rows { cromwell_rows }
import ./main { play }
import ./series
import ./stock { Details }
import ./stock_list { usual_header }

fn upload(bytes: [u8]) -> calls.Upload<max_bytes> {
  calls.Upload { client_file_name: "stock.csv", client_content_type: "text/csv", bytes }
}

pub fn upload_of(rows: Str) -> calls.Upload<max_bytes> { upload("{usual_header}\n{rows}") }

pub fn import_file(bookseller: TestClient, file: calls.Upload<max_bytes>) {
  seen = bookseller.send(Server.imports.preview(file))
  bookseller.send(Server.imports.confirm(file, seen.fingerprint))
}

// Each book, with its number in its series and its ISBNs.
fn catalog_of(bookseller: TestClient) -> List<Text> {
  bookseller.send(Server.stock.list()).map(row => {
    page = bookseller.send(Server.catalog.book(row.id))
    number: List<Text> = if page.series is some(shelf) { ["#{shelf.number}"] } else { [] }
    ([row.title] + number + page.details.isbns).join(" ")
  })
}

const cromwell_catalog: List<Text> = [
  "Bring Up the Bodies #2",
  "The Mirror and the Light #3 9780007480999",
  "Wolf Hall #1 9780007230181 9780007230204",
]

const wolf_hall = Details { title: "Wolf Hall", author: "Hilary Mantel" }

test "a preview saves nothing, and only confirms its own file" with scenarios {
  play(() => {
    (june, file) = (signed_in("admin"), upload_of(cromwell_rows))
    seen = june.send(Server.imports.preview(file))
    other = upload_of(cromwell_rows.replace("Fiction", "Crime"))
    expect june.send(Server.imports.confirm(other, seen.fingerprint)) fails e
      and e.code == "stale_preview"
    expect catalog_of(june).is_empty() and june.send(Server.series.list()).is_empty()

    june.send(Server.imports.confirm(file, seen.fingerprint))
    expect catalog_of(june) == cromwell_catalog
  })
}

test "neither a reader nor a visitor can preview or import" with scenarios {
  play(() => {
    (june, file) = (signed_in("admin"), upload_of(cromwell_rows))
    seen = june.send(Server.imports.preview(file))
    for (person, kind) in [
      (joined("ann"), calls.CallErrorKind.forbidden),
      (anonymous(), calls.CallErrorKind.signed_out),
    ] {
      expect person.send(Server.imports.preview(file)) fails e and e.kind == kind
      expect person.send(Server.imports.confirm(file, seen.fingerprint)) fails e and e.kind == kind
    }

    expect catalog_of(june).is_empty()
  })
}

test "an import is saved whole or not at all, through a crash or a power cut" with scenarios {
  set_time_limit(2m)
  play(() => {
    (june, file) = (signed_in("admin"), upload_of(cromwell_rows))
    seen = june.send(Server.imports.preview(file))
    reply = simulate(() => june.post_call(Server.imports.confirm(file, seen.fingerprint)))
    is_saved = reply.end == :status(200) or not june.send(Server.series.list()).is_empty()
    expect catalog_of(june) == if is_saved { cromwell_catalog } else { [] }
  })
}

test "of two imports and a form that add a book at once, just one is saved" with scenarios {
  play(() => {
    (june, file) = (signed_in("admin"), upload_of(cromwell_rows))
    confirming = Server.imports.confirm(file, june.send(Server.imports.preview(file)).fingerprint)
    replies = simulate(only: [], () => tasks.map_index(3, i => {
      if i == 0 { june.post_call(Server.stock.add(wolf_hall)) } else { june.post_call(confirming) }
    }))

    expect replies.map(it => it.status()).sorted() == [200, 400, 400]
    expect catalog_of(june)
      == if replies[0].status() == 200 { ["Wolf Hall"] } else { cromwell_catalog }
  })
}
