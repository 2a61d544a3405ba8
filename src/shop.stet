// The saved rows that every reader may see, and how to look them up. A form shows the message that
// follows each `where`, and names.stet has the other checks on a name.
import calls
import server/store
import ../share/direction { isolated }
import ../share/genres { Genre }
import ../share/taste_limits { loved_stars }
import ./isbn { Isbn }
import ./look_alike

pub type UserName = Text
  where not it.is_blank() and it.char_count() <= 100, "Enter a name of up to 100 characters."

pub data NameIndexes { name: store.Index<Text> }

pub NameIndexes is store.Indexes<Text, UserName> {
  fn add_keys(edit self, _id: Text, name: UserName) { @name.add(look_alike.key(name)) }
}

pub type Title = Text
  where not it.is_blank() and it.char_count() <= 150, "Enter a title of up to 150 characters."

pub type Author = Text
  where not it.is_blank() and it.char_count() <= 100, "Enter an author of up to 100 characters."

pub type Blurb = Text where it.char_count() <= 1_000, "Keep the blurb to 1,000 characters."

pub data Book {
  title: Title,
  author: Author,
  genre: Genre,
  blurb: Blurb,
  is_withdrawn: Bool = false,
}

// Books that have the same key are the same book, however their titles were typed. The author comes
// first, so that each one's books are together in the index.
pub fn Book.name_key(self) -> (Text, Text) { (@author_key(), look_alike.key(@title)) }

pub fn Book.author_key(self) -> Text { look_alike.key(@author) }

// How a message names it.
pub fn Book.title_and_author(self) -> Text { "{isolated(@title)} by {isolated(@author)}" }

// `State.rules` keeps each new name unique, here, for a series and for a person. A unique index
// would stop the server from starting on two look-alikes that an earlier release had let in.
pub data BookIndexes { name: store.Index<(Text, Text)> }

pub BookIndexes is store.Indexes<Text, Book> {
  fn add_keys(edit self, _id: Text, book: Book) { @name.add(book.name_key()) }
}

// What an ISBN stands for. It's the row's key, so it can't belong to two books.
pub data Edition { book_id: Text }
pub data EditionIndexes { book: store.Index<Text> }

pub EditionIndexes is store.Indexes<Isbn, Edition> {
  fn add_keys(edit self, _isbn: Isbn, edition: Edition) { @book.add(edition.book_id) }
}

pub type SeriesName = Text
  where not it.is_blank() and it.char_count() <= 100, "Enter a name of up to 100 characters."

pub data Series { name: SeriesName }

pub fn Series.name_key(self) -> Text { look_alike.key(@name) }

pub data SeriesIndexes { name: store.Index<Text> }

pub SeriesIndexes is store.Indexes<Text, Series> {
  fn add_keys(edit self, _id: Text, series: Series) { @name.add(series.name_key()) }
}

// Where a book comes in its series, whose first book is number 1.
pub data Place { series_id: Text, number: Int }
pub data PlaceIndexes { series: store.Index<Text>, number: store.Index<(Text, Int)> }

pub PlaceIndexes is store.Indexes<Text, Place> {
  fn add_keys(edit self, _book_id: Text, place: Place) {
    @series.add(place.series_id)
    @number.add_unique((place.series_id, place.number))
  }
}

pub type PickNote = Text
  where not it.is_blank() and it.char_count() <= 300, "Say why, in up to 300 characters."

pub data Pick { bookseller_id: Text, note: PickNote, at: Moment }

pub type Stars = Int where 1 <= it <= 5, "Choose from one to five stars."
pub type Review = Text where it.char_count() <= 600, "Keep your review to 600 characters."

// `is_taken_down` means that a bookseller has removed its words.
pub data Rating { stars: Stars, review: Review, at: Moment, is_taken_down: Bool = false }

pub data RatingIndexes {
  book: store.Index<Text>,
  loved: store.Index<Text>,
  reviewed: store.Index<Moment>,
}

pub RatingIndexes is store.Indexes<(Text, Text), Rating> {
  fn add_keys(edit self, key: (Text, Text), rating: Rating) {
    @book.add(key.1)
    if rating.stars >= loved_stars { @loved.add(key.1) }
    if not rating.review.is_blank() { @reviewed.add(rating.at) }
  }
}

pub type Shop {
  // By user id. Show these to others, and not email addresses.
  pub names: store.Table<Text, UserName, store.InMemory, NameIndexes> = store.Table(),
  pub books: store.Table<Text, Book, store.InMemory, BookIndexes> = store.Table(),       // by id
  pub series: store.Table<Text, Series, store.InMemory, SeriesIndexes> = store.Table(),  // by id
  pub places: store.Table<Text, Place, store.InMemory, PlaceIndexes> = store.Table(),    // by book
  pub picks: store.Table<Text, Pick> = store.Table(),                                    // by book
  pub editions: store.Table<Isbn, Edition, store.InMemory, EditionIndexes> = store.Table(),

  // By reader and book. These are only the shared ones.
  pub ratings: store.Table<(Text, Text), Rating, store.InMemory, RatingIndexes> = store.Table(),
}

pub Shop is store.Tables

pub fn Shop.name_of(self, user_id: Str) -> Text { @names.get(user_id) else "" }

pub fn Shop.book(self, id: Str) -> Book {
  @books.get(id) else fail calls.not_found("That book isn't in the catalog.")
}

pub fn Shop.is_listed(self, id: Str) -> Bool { @books.get(id)?.is_withdrawn == false }

// The lowest comes first.
pub fn Shop.isbns_of(self, book_id: Str) -> List<Isbn> {
  claim every number: Isbn {
    result.has(number) == (@editions.row(number)?.book_id == book_id)
  }

  @editions.all_with_key(it => it.book, book_id).keys()
}

pub fn Shop.series_with(self, id: Str) -> Series {
  @series.get(id) else fail calls.not_found("That series has been deleted.")
}

// Returns the ids of a series' books, in reading order.
pub fn Shop.books_in(self, series_id: Str) -> List<Text> {
  claim every id: Text { result.has(id) == (@places.row(id)?.series_id == series_id) }

  rows = @places.all_with_key(it => it.series, series_id).to_list()
  rows.sorted_by(((_, place)) => place.number).map(((book_id, _)) => copy book_id)
}

// Returns a reader's shared ratings, by book.
pub fn Shop.ratings_by(self, reader_id: Str) -> Map<Text, Rating> {
  Map.of_pairs(@ratings.all().under(reader_id).map(row => (row.key().1, row.value())))
}

// ## How the rows agree with one another. state.stet proves that every change keeps this true.

pub spec fn Shop.is_valid(self) -> Bool {
  @has_clear_order()
    and (every key: (Text, Text) {
      if @ratings.row(key) is not none { @books.row(key.1) is not none }
    })
    and (every id: Text {
      if @picks.row(id) is not none { @books.row(id)?.is_withdrawn == false }
    })
    and every id: Text {
      if @places.row(id) is some(place) {
        @books.row(id) is not none and @series.row(place.series_id) is not none
      }
    }
}

// No two books have the same place in a series.
pub spec fn Shop.has_clear_order(self) -> Bool {
  every one: Text {
    every other: Text {
      if @places.row(one) is some(place) and @places.row(other) == place { one == other }
    }
  }
}
