// The genres, and what each is called on the page and in a stock list.

pub type Genre =
  | fiction
  | crime
  | fantasy
  | science_fiction
  | romance
  | poetry
  | memoir
  | history
  | nature
  | nonfiction
  | children

pub table genre_label(genre: Genre) -> Str {
  :fiction         => "Fiction"
  :crime           => "Crime"
  :fantasy         => "Fantasy"
  :science_fiction => "Science fiction"
  :romance         => "Romance"
  :poetry          => "Poetry"
  :memoir          => "Memoir"
  :history         => "History"
  :nature          => "Nature"
  :nonfiction      => "Nonfiction"
  :children        => "Children's"
}
