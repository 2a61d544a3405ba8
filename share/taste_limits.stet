// The numbers that decide who reads like whom. The page quotes them.

// Two readers are only compared if they've both rated this many books.
pub const min_overlap = 3

// A reader's closest matches are the best few who reach this.
pub const min_match_percent = 65
pub const max_matches = 8

// A reader loved a book if they gave it at least this many stars.
pub const loved_stars = 4
