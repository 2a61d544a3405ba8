// How many books the catalog may hold, whether they come by the form or by an import. The page
// quotes this.
pub const max_books = 100_000
