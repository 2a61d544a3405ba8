import ../../src/shop { Genre }

pub table genre_label(genre: Genre) -> Str {
  :fiction         => "Fiction"
  :crime           => "Crime"
  :fantasy         => "Fantasy"
  :science_fiction => "Science fiction"
  :romance         => "Romance"
  :poetry          => "Poetry"
  :memoir          => "Memoir"
  :history         => "History"
  :nature          => "Nature"
  :nonfiction      => "Nonfiction"
  :children        => "Children's"
}
