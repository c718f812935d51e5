// What several files of tests share. The plain version of the package is in model.tests.
import matrixstore { Entry, Problem }

// Compared in these three forms, a NaN equals a NaN, and -0.0 doesn't equal 0.0.
pub fn bits(values: [F64]) -> List<u64> { values.map(value => value.bits()) }

pub fn entry_bits(entries: [Entry]) -> List<(Size, Size, u64)> {
  entries.map(entry => (entry.row, entry.column, entry.value.bits()))
}

pub fn words_and_bits(problem: Problem) -> (Text, List<u64>) {
  ("{problem}", if problem is :unequal_mirror(a, b) { bits([a.value, b.value]) } else { [] })
}

// Returns what the call fails with, or none if it's accepted.
pub fn refusal(call: fn() fails Problem) -> Problem? {
  call() catch problem { return problem }
  none
}
