// The saved rows that every reader may see. A form shows the message that follows each `where`.
import calls
import unicode
import server/store

pub type UserName = Text
  where not it.is_blank() and it.char_count() <= 100, "Enter a name of up to 100 characters."

pub type Title = Text
  where not it.is_blank() and it.char_count() <= 150, "Enter a title of up to 150 characters."

pub type Author = Text
  where not it.is_blank() and it.char_count() <= 100, "Enter an author of up to 100 characters."

pub type Blurb = Text where it.char_count() <= 1_000, "Keep the blurb to 1,000 characters."

pub type Genre =
  | fiction
  | crime
  | fantasy
  | science_fiction
  | romance
  | poetry
  | memoir
  | history
  | nature
  | nonfiction
  | children

pub data Book {
  title: Title,
  author: Author,
  genre: Genre,
  blurb: Blurb,
  is_withdrawn: Bool = false,
}

// Books that have the same key are the same book, however their titles were typed.
pub fn Book.name_key(self) -> (Text, Text) { (unicode.name_key(@title), unicode.name_key(@author)) }

pub data BookIndexes { name: store.Index<(Text, Text)> }

pub BookIndexes is store.Indexes<Text, Book> {
  fn add_keys(edit self, _id: Text, book: Book) { @name.add_unique(book.name_key()) }
}

pub type Shop {
  // By user id. Show these to others, and not email addresses.
  pub names: store.Table<Text, UserName> = store.Table(),
  pub books: store.Table<Text, Book, store.InMemory, BookIndexes> = store.Table(),  // by id
}

pub Shop is store.Tables

pub fn Shop.name_of(self, user_id: Str) -> Text { @names.get(user_id) else "" }

pub fn Shop.book(self, id: Str) -> Book {
  @books.get(id) else fail calls.not_found("That book isn't in the catalog.")
}
