#!/bin/sh
# Callers copy README.md's examples, so this runs each one in a program that adds the package.
set -e
package=$PWD
scratch=$(mktemp -d)
trap 'rm -rf "$scratch"' EXIT
cd "$scratch"
stet new . tool empty > /dev/null
stet add "$package" local/matrixstore > /dev/null

mkdir examples
awk '
  /^```/ { file = $0 == "```stet" ? "examples/" NR ".txt" : ""; next }
  file { print > file }
' "$package/README.md"

# Expects src/main.stet to succeed, and to print just this.
expect_output() {
  printf '%s\n' "$1" > expected
  stet run > actual
  diff expected actual
}

# An example shows each line that it prints in a comment, after the call that prints it.
shown_by() { sed -n 's|.*Console\.print(.*)  // ||p' "$1"; }

for example in examples/*; do
  echo "The example at line $(basename "$example" .txt)"
  cp "$example" src/main.stet
  expect_output "$(shown_by "$example")"
done

assembly=$(grep -l 'Matrix.from_entries' examples/*)

# Gives the assembly a square shape of SIDE rows, and adds a 1 to its list at ROW and COLUMN.
write_assembly() {
  echo "The assembly with $1 rows, and a 1 at row $2, column $3"
  awk -v side="$1" -v row="$2" -v column="$3" '
    { sub(/rows: 4, columns: 4/, "rows: " side ", columns: " side); print }
    /var list = / { print "  list.push(Entry { row: " row ", column: " column ", value: 1.0 })" }
  ' "$assembly" > src/main.stet
}

expect_not_built() {
  expect_output "Not built: $1 values are too many.
The entries reach $2 below the diagonal and $2 above."
}

write_assembly 1000000 999999 0
expect_not_built 500,000,500,000 999,999
