// Who may see what. Every reader may see all of `db.shop`, and only an export that takes `Staff` is
// for booksellers. The rest is in notebooks, and this is the only way into one.
import server/backend { User }
import server/store
import ./notebook { Note, Notebook }
import ./state { State }

// By reader and book. The table is private to this file, since even its keys show who rated what.
pub type Notebooks { notes: store.Table<(Text, Text), Note> = store.Table() }

pub Notebooks is store.Tables

pub fn Notebooks.new() -> Notebooks { Notebooks {} }

// The reader who is asking, with their own notebook. A query makes its reply from this and
// `db.shop`, so it has nothing of anyone else's to give away.
pub type Viewer { pub readonly id: Text, pub readonly notebook: Notebook }

pub fn viewer(db: State, user: User) -> Viewer {
  claim result.id == user.id
  claim every book_id: Text {
    result.notebook.ratings.get(book_id) == saved_note(db, user.id, book_id)?.rating()
      and result.notebook.marks.get(book_id) == saved_note(db, user.id, book_id)?.mark()
  }

  Viewer { id: user.id, notebook: notebook_from(rows_of(db, user.id)) }
}

fn rows_of(db: State, reader_id: Str) -> List<((Text, Text), Note)> {
  // The order counts too, since privacy.stet compares whole replies.
  claim identical(result[..], saved_rows(db, reader_id))

  rows = db.notebooks.notes.all().under(reader_id).to_list()
  prove rows.strictly_sorted((a, b) => a.0 < b.0)
  prove saved_rows(db, reader_id).strictly_sorted((a, b) => a.0 < b.0)
  prove every row in rows { saved_rows(db, reader_id).has(row) }
  prove every row in saved_rows(db, reader_id) { rows.has(row) }
  proof same_members_sorted(rows, saved_rows(db, reader_id), (a, b) => a.0 < b.0)
  rows
}

fn notebook_from(rows: [((Text, Text), Note)]) -> Notebook {
  proved require rows.all_distinct(row => row.0.1)
  claim holds_just(result, rows)

  var notebook = Notebook {}
  for at, (key, note) in rows {
    invariant holds_just(notebook, rows[..at])

    match note {
      :rated(rating) => notebook.ratings[key.1] = rating
      :marked(mark) => notebook.marks[key.1] = mark
    }
  }

  notebook
}

// A change uses this and not `viewer`, since other changes would wait while that read every note.
pub fn own_note(db: State, user: User, book_id: Str) -> Note? {
  db.notebooks.notes.get((user.id, book_id))
}

// To remove the note, pass none. `State.rules` refuses a change to anyone else's.
pub fn set_note(edit db: State, reader_id: Str, book_id: Str, note: Note?) {
  match note {
    some(row) => db.notebooks.notes.put((reader_id, book_id), row)
    none => db.notebooks.notes.remove((reader_id, book_id))
  }
}

// ## For State.rules

pub fn are_only_own_notes_changed(before: State, after: State, user_id: Str) -> Bool {
  after.notebooks.notes.all_changes(before.notebooks.notes, (key, _, _) => key.0 == user_id)
}

pub fn are_changed_books_rated_once(before: State, after: State) -> Bool {
  after.notebooks.notes.all_changes(
    before.notebooks.notes,
    (key, _, _) => is_rated_once(after, key),
  )
    and after.shop.ratings.all_changes(
      before.shop.ratings,
      (key, _, _) => is_rated_once(after, key),
    )
}

fn is_rated_once(db: State, key: (Text, Text)) -> Bool {
  not is_rated_privately(db, key) or not db.shop.ratings.has(key)
}

// This is about anyone's notebook, so no reply may depend on it.
pub fn is_rated_privately(db: State, key: (Text, Text)) -> Bool {
  db.notebooks.notes.get(key)?.rating() is not none
}

// ## For claims

pub spec fn saved_note(db: State, reader_id: Text, book_id: Text) -> Note? {
  db.notebooks.notes.row((reader_id, book_id))
}

pub spec fn saved_rows(db: State, reader_id: Str) -> [((Text, Text), Note)] {
  db.notebooks.notes.entries().filter(row => row.0.0 == reader_id)
}

spec fn holds_just(notebook: Notebook, rows: [((Text, Text), Note)]) -> Bool {
  (every row in rows {
    notebook.ratings.get(row.0.1) == row.1.rating() and notebook.marks.get(row.0.1) == row.1.mark()
  })
    and every book_id: Text {
      if notebook.ratings.has(book_id) or notebook.marks.has(book_id) {
        any row in rows { row.0.1 == book_id }
      }
    }
}
