// Who may see what. Every reader may see all of `db.shop`, and only an export that takes `Staff` is
// for booksellers. The rest is in notebooks, and this is the only way into one.
import server/backend { User }
import server/private_rows { Private }
import ./notebook { Notebook }
import ./state { State }

// The reader who is asking, with their own notebook. A query makes its reply from this and
// `db.shop`, so it has nothing of anyone else's to give away.
pub type Viewer { pub readonly id: Text, pub readonly notebook: Notebook }

pub fn viewer(db: State, user: User) -> Viewer {
  claim result.id == user.id
  claim if db.notebooks.row(user.id) is some(row) {
    own(user, row) is some(notebook) and identical(result.notebook, notebook)
  } else {
    result.notebook.ratings.is_empty() and result.notebook.marks.is_empty()
  }

  stored = db.notebooks.get(user.id) else return Viewer { id: user.id, notebook: Notebook {} }
  Viewer {
    id: user.id,
    notebook: own(user, stored) else panic("a notebook is under its owner's id"),
  }
}

// Returns none if the notebook is someone else's.
pub fn own(user: User, stored: Private<Notebook>) -> read Notebook? {
  from stored
  claim (result is not none) == (stored.owner == user.id)

  stored.read(private_rows.read_as(user.id))
}

pub fn edit_notebook(edit db: State, user: User, change: fn(edit Notebook)) {
  var notebook = viewer(db, user).notebook
  change(edit notebook)
  db.notebooks.put(user.id, Private(user.id, notebook))
}
