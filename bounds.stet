// The bounds from which the proofs show that no index overflows. None of them was measured. A
// multiple of one leaves room for a sum of that many such numbers.

// 2^56, the largest Size. No side, band or layout is larger.
pub const max_size = Size.largest()

// 2^48, the most items that a list or a slice can have. A vector with an item for each row, or a
// layout whose values exist, is within it.
pub const max_items = Size.max_items()

// A packed triangle with this many rows would have more than `max_size` values. The square of a
// smaller side fits an Int, and so does where each line starts.
pub const max_packed_side = 1 << 30

// This has room for the sum or difference of a few Sizes, such as a diagonal's number, or where a
// line starts.
pub const max_distance = 4 * max_size

// The most that one term can be, in a sum of a few that has to fit an Int.
pub const max_term = 4 * max_distance
