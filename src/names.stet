// Checks a name that was typed in a form: a person's, a series', or a book's title and author.
// It's refused for the first of these that applies.
// 1. It's blank or too long. Its type in shop.stet refuses that, before any of this runs.
// 2. Nothing in it is visible.
// 3. It looks like another's.
//
// Earlier releases saved names that fail 2 and 3. So the types can't rule those out, and a name is
// excused while it stays as it's saved. Otherwise nobody could edit such a book's blurb.
import calls
import error
import unicode
import ../share/direction { isolated }
import ./look_alike { has_visible }
import ./shop { Author, Book, Series, SeriesName, Shop, Title, UserName }

// A name with nothing visible looks blank, so it gets the words that its type has for a blank one.
// They're repeated here since a `where` can't take its message from a constant.
const enter_a_name = "Enter a name of up to 100 characters."
const enter_a_title = "Enter a title of up to 150 characters."
const enter_an_author = "Enter an author of up to 100 characters."

// ## Books and series
// Each returns the row to save, with its name trimmed, which can't leave it blank. `saved` is the
// row that it replaces, if any, whose name it may respell.

pub fn checked_book(shop: Shop, typed: Book, saved: Book?) -> Book {
  (title, author) = (Title(unicode.trim(typed.title)), Author(unicode.trim(typed.author)))
  if saved?.title != title and not has_visible(title) {
    fail calls.invalid(enter_a_title, field: "title")
  }

  if saved?.author != author and not has_visible(author) {
    fail calls.invalid(enter_an_author, field: "author")
  }

  // Two entries for one book would split its ratings, and offer it to people who have read it.
  book = Book { ..typed, title, author }
  key = book.name_key()
  if saved?.name_key() != key and shop.books.count_by(it => it.name, key) > 0 {
    fail calls.invalid("{book.title_and_author()} is already in the catalog.", field: "title")
  }

  book
}

pub fn checked_series(shop: Shop, typed: Series, saved: Series?) -> Series {
  name = SeriesName(unicode.trim(typed.name))
  if saved?.name != name and not has_visible(name) { fail calls.invalid(enter_a_name) }

  series = Series { name }
  key = series.name_key()
  if saved?.name_key() != key and shop.series.count_by(it => it.name, key) > 0 {
    fail calls.invalid("There's already a series called {isolated(name)}.")
  }

  series
}

// ## People

// It's saved just as it was typed. If two people already share a name, neither may respell it.
pub fn set_user_name(edit shop: Shop, user_id: Str, name: UserName) {
  claim succeeds
    == ((old shop).names.row(user_id) == name
      or (has_visible(name) and is_free_for(old shop, user_id, name)))
  claim if succeeds { shop.names.row(user_id) == name }

  if shop.names.get(user_id) == name { return }
  check_user_name_is_visible(name)
  shop.names.remove(user_id)
  if is_user_name_taken(shop, name) {
    fail user_name_refusal("Someone already goes by that name. Add an initial or a surname.")
  }

  shop.names.put(user_id, name)
}

pub fn check_user_name_is_visible(name: Str) {
  if not has_visible(name) { fail user_name_refusal(enter_a_name) }
}

pub fn is_user_name_taken(shop: Shop, name: Str) -> Bool {
  claim result == any id: Text {
    shop.names.row(id) is some(theirs) and look_alike.key(theirs) == look_alike.key(name)
  }

  spec holders = shop.names.rows_with(it => it.name, look_alike.key(name))
  prove if holders.size() > 0 { holders.has(holders.keys()[0]) }
  shop.names.count_by(it => it.name, look_alike.key(name)) > 0
}

// The change that adds an account can't fail with a CallError.
fn user_name_refusal(message: error.Sentence) -> error.Error {
  error.with_field(error.bad_request(message), "name")
}

spec fn is_free_for(shop: Shop, user_id: Str, name: Str) -> Bool {
  every other: Text {
    if other != user_id and shop.names.row(other) is some(theirs) {
      look_alike.key(theirs) != look_alike.key(name)
    }
  }
}
