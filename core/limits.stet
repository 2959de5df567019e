// Stet's own limits on sizes, which the proofs use. They're constants here, and not calls of
// `Size.max_items()` and `Size.largest()`, since a call in a claim gives importers more to prove.

// The most items that a real list or string can have. A proof's lists have no limit, so proofs
// carry this bound around, to show that a sum of sizes is still a Size.
pub const max_items = 1 << 48

// The largest number that a Size can hold.
pub const largest_size = 1 << 56

expect max_items == Size.max_items() and largest_size == Size.largest()
