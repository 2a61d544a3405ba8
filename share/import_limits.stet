// How large a stock list may be. The page quotes these.
pub const max_rows = 20_000
pub const max_megabytes = 25
pub const max_bytes = max_megabytes * 1_000_000
