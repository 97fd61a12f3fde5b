// The range that an owner chooses a checklist's maximum length from.
pub const smallest_maximum = 3
pub const largest_maximum = 30
