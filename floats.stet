// How entries are compared, and how claims read one from a list of values.

pub spec fn reads_the_same(a: F64, b: F64) -> Bool { a == b or (a.is_nan() and b.is_nan()) }

// This is the code that `reads_the_same` checks. Two NaNs don't differ, since either can stand for
// the other.
pub inline fn differ(a: F64, b: F64) -> Bool { (a != b) & (not (a.is_nan() & b.is_nan())) }

// Returns the value at an index. Reading one that's out of range panics, so the 0.0 is never seen.
pub spec fn value_at(values: [F64], at: Int) -> F64 { values.get(at) else 0.0 }

// Whether the index is in range, and has this very value, down to the sign of a zero.
pub spec fn holds(values: [F64], at: Int, value: F64) -> Bool {
  0 <= at < values.size and identical(values[at], value)
}
