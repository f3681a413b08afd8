// The groups that a table's entries are worked on in. Errors are added up in these same groups, so
// with other sizes an old file's error would differ slightly.

// How many entries a core extracts at a time.
pub const piece_entries = 1 << 19

// How many of those are passed on at once.
pub const block_size = 4096
