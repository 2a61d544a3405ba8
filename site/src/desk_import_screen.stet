// Where a bookseller chooses a stock list, previews it and imports it.
import calls
import page { Files }
import uploads { DropZone, FileButton }
import ../../share/catalog_limits { max_books }
import ../../share/direction { isolated }
import ../../share/genres { Genre, genre_label }
import ../../share/import_limits { max_bytes, max_megabytes, max_rows }
import ../../src/import_preview { Preview }
import ../../src/imports
import ./desk { Desk }
import ./import_report { Counts, FlaggedRows, SkippedRows }

// `is_renewed` means that it replaces a preview that the catalog has overtaken.
data Previewed {
  file: File,
  name: Text,
  preview: Preview,
  is_renewed: Bool,
  is_saved: Bool = false,
}

type Stage = choosing | reading(name: Text) | refused(reason: Text) | previewed(Previewed)

view DeskImportScreen() at "/desk/import" in Desk {
  live catalog_size = await Server.imports.catalog_size()
  var stage = Stage.choosing

  action choose(file: File, is_renewed: Bool) {
    restart if running

    @stage = :reading(Files.name(file))
    previewed = await preview_of(file, is_renewed) catch e {
      @stage = :refused(if is_renewed { "Nothing was saved. {e.message}" } else { e.message })
      return
    }

    @stage = :previewed(previewed)
  }

  action confirm(seen: Previewed) {
    skip if running

    await Server.imports.confirm(seen.file, seen.preview.fingerprint) catch e {
      if e.code != "stale_preview" { fail e }
      return choose(seen.file, true)
    }

    @stage = :previewed(Previewed { ..seen, is_saved: true })
  }

  fn choose_first(files: [File]) {
    if not confirm.running and files.first() is some(file) { choose(file, false) }
  }

  <title>"Import a stock list"</title>
  <p class="muted">
    "The catalog has {@catalog_size.with_noun("book", "books")}. Add more from the till's stock list."
  </p>
  <DropZone class="empty" on.files={choose_first(value)}>
    <FileButton
      accept=".csv,text/csv"
      multiple={false}
      disabled={confirm.running}
      on.files={choose_first(value)}
    >
      "Choose a stock list"
    </FileButton>
    <p>"Or drop it here. Nothing is saved until you've seen a preview and confirmed it."</p>
  </DropZone>
  match @stage {
    :choosing => {}
    :reading(name) => <p role="status">"Reading {isolated(name)}…"</p>
    :refused(reason) => <p class="alert danger" role="alert">{reason}</p>
    :previewed(shown) => <Report
      shown={shown}
      is_saving={confirm.running}
      on.confirm={confirm(shown)}
    />
  }
  <ColumnGuide/>
}

fn preview_of(chosen: File, is_renewed: Bool) -> Previewed {
  if Files.size(chosen) > max_bytes { fail calls.invalid("This file is over {max_megabytes} MB.") }

  // The browser couldn't send the original again if it were edited while its preview is showing.
  bytes = await Files.read_bytes(chosen) else fail calls.invalid("This file can't be read.")
  name = Files.name(chosen)
  file = Files.from_bytes(name, "text/csv", bytes)
  Previewed { file, name, preview: await Server.imports.preview(file), is_renewed }
}

view Report(shown: Previewed, is_saving: Bool, on.confirm) {
  (preview, name) = (shown.preview, isolated(shown.name))

  <section class="stack">
    <h2>
      {if shown.is_saved { "Imported {name}" } else { "Preview of {name}" }}
    </h2>
    if shown.is_renewed and not shown.is_saved {
      <p class="alert warning" role="alert">
        "The catalog has changed since your preview, so nothing was saved. Here's a fresh one."
      </p>
    }
    <Counts preview={preview}/>
    if shown.is_saved {
      <p class="alert success" role="status">"The import is saved."</p>
    } else if preview.new_books + preview.gaining_books == 0 {
      <p role="status">"This file has nothing to add."</p>
    } else {
      <div>
        <button class="primary" disabled={is_saving} on.click={on.confirm()}>
          if is_saving { "Saving…" } else { "Confirm the import" }
        </button>
      </div>
    }
  </section>
  if not preview.skipped.is_empty() { <SkippedRows rows={preview.skipped}/> }
  if not preview.flagged.is_empty() { <FlaggedRows rows={preview.flagged}/> }
}

view ColumnGuide() {
  <section class="stack">
    <h2>"What the file needs"</h2>
    <p>
      "Save it from a spreadsheet as “CSV UTF-8”, with a row for each edition. "
      "It can have up to {max_rows.with_commas()} rows after its header, and {max_megabytes} MB. "
      "The catalog can hold {max_books.with_commas()} books in all, counting withdrawn ones. "
      "The header names these columns, in any order and case. Any others are ignored."
    </p>
    <dl class="column-guide">
      <dt>"Title"</dt>
      <dd>"Needed. Up to 150 characters."</dd>
      <dt>"Author"</dt>
      <dd>"Needed. Up to 100 characters."</dd>
      <dt>"Genre"</dt>
      <dd>"Needed. One of {Genre.all.map(genre => Text(genre_label(genre))).join(", ")}."</dd>
      <dt>"ISBN"</dt>
      <dd>"Optional. Ten characters or thirteen digits, with or without hyphens."</dd>
      <dt>"Blurb"</dt>
      <dd>"Optional. Up to 1,000 characters."</dd>
      <dt>"Series"</dt>
      <dd>"Optional, but only with a number. Its name, of up to 100 characters."</dd>
      <dt>"Number"</dt>
      <dd>"Optional, but only with a series. The book's place in it, from 1, with no gaps."</dd>
    </dl>
    <p class="muted">
      "A row means the book with its ISBN, or else the one with its title and author, or else a new one. "
      "It's skipped if that ISBN's book has another title and another author. "
      "A book that's already here only gains the ISBN and its place in a series."
    </p>
  </section>
}
