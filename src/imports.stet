// How a bookseller previews a stock list, and then imports it. The server keeps nothing in between,
// so the page sends the file both times.
import calls
import server/backend { Request, Staff }
import ../share/import_limits { max_bytes }
import ./import_preview { Preview }
import ./import_rows { only_adds }
import ./state { database, State }
import ./stock_list

// The screen awaits this, and so is refused to anyone but a bookseller.
export query catalog_size(_: Staff, db: State) -> Size { db.shop.books.size() }

// This saves nothing. It's only a mutation since a query can't take a file.
export mutation preview(_: Staff, request: Request, file: calls.Upload<max_bytes>) -> Preview {
  safe to repeat
  run in background

  database.read(request, db => import_preview.of(db.shop, stock_list.read(file.bytes)))
}

// `fingerprint` is that of the preview that the bookseller saw.
export mutation confirm(
  _: Staff,
  edit db: State,
  file: calls.Upload<max_bytes>,
  fingerprint: Text,
) {
  claim identical(db, State { ..old db, shop: db.shop }) and only_adds((old db).shop, db.shop)

  // What's saved has the preview's fingerprint.
  claim if succeeds {
    import_preview.of((old db).shop, stock_list.read(file.bytes)).fingerprint == fingerprint
  }

  before = copy db.shop
  outcome = import_rows.add_all(edit db.shop, stock_list.read(file.bytes))
  if import_preview.describe(before, db.shop, outcome).fingerprint != fingerprint {
    fail calls.invalid("The catalog has changed since your preview, so nothing was saved.")
      .with_code("stale_preview")
  }
}
