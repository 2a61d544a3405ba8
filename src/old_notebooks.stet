// The first release saved each reader's whole notebook as one row. A start moves those into notes.
import server/private_rows
import server/rules
import server/saved_state { Operator }
import ./access
import ./notebook { Note }
import ./state { database, State }

// Each is moved in a change of its own, so after a crash the next start goes on with the rest.
pub fn move_all(operator: Operator) {
  for reader_id in database.state().old_notebooks.all().keys() {
    database.change(rules.no_caller(), (db, tx) => {
      tx.act_for(operator, reader_id)
      move(edit db, tx.user_id)
    })
  }
}

fn move(edit db: State, reader_id: Text) {
  stored = db.old_notebooks.get(reader_id) else return
  notebook =
    stored.read(private_rows.read_as(reader_id)) else panic("a notebook is under its owner's id")
  for book_id, mark in notebook.marks {
    access.set_note(edit db, reader_id, book_id, Note.marked(mark))
  }

  for book_id, rating in notebook.ratings {
    if db.shop.ratings.has((reader_id, book_id)) { panic("a private rating isn't shared too") }
    access.set_note(edit db, reader_id, book_id, Note.rated(rating))
  }

  db.old_notebooks.remove(reader_id)
}
