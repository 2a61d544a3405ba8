// What a reader keeps to themselves.
import ./shop { Rating }

// What a reader has said of a book that they haven't rated: "Want to read" or "Not for me".
pub type Mark = wanted | passed

// What one reader has said in private of one book. Each is saved in a row of its own, so that a
// change doesn't write the rest again.
pub type Note = rated(Rating) | marked(Mark)

pub fn Note.rating(self) -> Rating? {
  if self is :rated(rating) { rating } else { none }
}

pub fn Note.mark(self) -> Mark? {
  if self is :marked(mark) { mark } else { none }
}

// All of a reader's notes. Both are by book.
pub data Notebook { ratings: Map<Text, Rating> = Map(), marks: Map<Text, Mark> = Map() }
