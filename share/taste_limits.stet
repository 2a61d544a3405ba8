// The numbers that decide who reads like whom, and how much a first screen shows. The page quotes
// some. The claims and src/plain_model.tests have their own copies, so that a slip here is noticed.

// Two readers are only compared if they've both rated this many books.
pub const min_overlap = 3

// A reader's closest matches are the best few who reach this.
pub const min_match_percent = 65
pub const max_matches = 8

// A reader loved a book if they gave it at least this many stars.
pub const loved_stars = 4

// The most books from a reader's matches, and in "More by authors you loved".
pub const max_recommendations = 20
pub const max_by_authors = 6

// Each match's reason names this many books that both have rated. It can't be over `min_overlap`.
pub const evidence_size = 3
