// The range that an owner chooses a checklist's maximum length from.
pub const smallest_maximum = 3
pub const largest_maximum = 30

// How many completed runs a line has to be quiet for before it's suggested for retirement.
pub const quiet_runs_needed = 10
