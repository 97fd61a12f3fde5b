// The server searches the same words that the page shows.
pub fn run_label(delivery: Str, number: Int) -> Text { "{delivery} (run {number})" }
