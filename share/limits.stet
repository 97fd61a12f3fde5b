// The range that an owner chooses a checklist's maximum length from.
pub const smallest_maximum = 3
pub const largest_maximum = 30

// How many completed runs a catch or a mistake stays recent for.
pub const recent_runs = 10

// A line's wait is how many completed runs it has to be quiet for before it's suggested for
// retirement. That goes by all the catches that it has made, unless anything was serious.
pub const wait_per_catch = 10
pub const shortest_wait = 10
pub const longest_usual_wait = 50
pub const serious_wait = 100
