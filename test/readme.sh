#!/bin/sh
# Callers copy README.md's examples, so this runs each one in a program that adds the package.
set -e
package=$PWD
scratch=$(mktemp -d)
trap 'rm -rf "$scratch"' EXIT
cd "$scratch"
stet new . tool empty > /dev/null
stet add "$package" local/matrixstore > /dev/null

mkdir examples
awk '
  /^```/ { file = $0 == "```stet" ? "examples/" NR ".txt" : ""; next }
  file { print > file }
' "$package/README.md"

# Expects src/main.stet to succeed, and to print just this.
expect_output() {
  printf '%s\n' "$1" > expected
  stet run > actual
  diff expected actual
}

# An example shows each line that it prints in a comment, after the call that prints it.
shown_by() { sed -n 's|.*Console\.print(.*)  // ||p' "$1"; }

for example in examples/*; do
  echo "The example at line $(basename "$example" .txt)"
  cp "$example" src/main.stet
  expect_output "$(shown_by "$example")"
done

assembly=$(grep -l 'Matrix.from_entries' examples/*)

# Gives the assembly a square shape of SIDE rows, and adds a 1 to its list at ROW and COLUMN.
write_assembly() {
  echo "The assembly with $1 rows, and a 1 at row $2, column $3"
  awk -v side="$1" -v row="$2" -v column="$3" '
    { sub(/rows: 4, columns: 4/, "rows: " side ", columns: " side); print }
    /var list = / { print "  list.push(Entry { row: " row ", column: " column ", value: 1.0 })" }
  ' "$assembly" > src/main.stet
}

expect_not_built() {
  expect_output "Not built: $1 values are too many.
The entries reach $2 below the diagonal and $2 above."
}

write_assembly 1000000 999999 0
expect_not_built 500,000,500,000 999,999

with_commas() { echo "$1" | sed -E -e :more -e 's/([0-9])([0-9]{3})(,|$)/\1,\2\3/' -e 't more'; }

# Whatever makes the smallest layout too large, the assembly reports it and builds nothing. That's
# the smaller of a symmetric band and a packed half.
expect_too_large() {
  reach=$(($2 - $3 > 1 ? $2 - $3 : 1))
  band=$(((reach + 1) * $1))
  packed=$(($1 * ($1 + 1) / 2))
  write_assembly "$1" "$2" "$3"
  expect_not_built "$(with_commas $((band < packed ? band : packed)))" "$(with_commas $reach)"
}

# The first of these would fit in most machines' memory, but not in the example's limit.
for side in 20000 100000 1000000 300000000; do
  expect_too_large $side $((side - 1)) 0
  expect_too_large $side $((side / 3)) 1
  expect_too_large $side $((side - 1)) $((side / 2))
done

# Here no entry is far, and the shape alone is too large.
expect_too_large 1000000000 5 5

# The limit is the caller's to choose. The three springs take 8 values.
write_with_limit() {
  echo "The assembly with a limit of $1 values"
  sed "s/^const max_values = [0-9_]*/const max_values = $1/" "$assembly" > src/main.stet
}

write_with_limit 8
expect_output "$(shown_by "$assembly")"
write_with_limit 7
expect_not_built 8 1
