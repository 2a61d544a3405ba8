// What a reader keeps to themselves. It's all in one private row, since a row's key isn't hidden,
// and a row for each rating would show which books they'd rated.
import ./shop { Rating }

// What a reader has said of a book that they haven't rated: "Want to read" or "Not for me".
pub type Mark = wanted | passed

// Both are by book.
pub data Notebook { ratings: Map<Text, Rating> = Map(), marks: Map<Text, Mark> = Map() }
