#!/bin/sh
# Callers copy README.md's examples, so this runs each one in a program that adds the package.
set -e
package=$PWD
scratch=$(mktemp -d)
trap 'rm -rf "$scratch"' EXIT
cd "$scratch"
stet new . tool empty > /dev/null
stet add "$package" local/matrixstore > /dev/null

mkdir examples
awk '
  /^```/ { file = $0 == "```stet" ? "examples/" NR ".txt" : ""; next }
  file { print > file }
' "$package/README.md"

# Expects src/main.stet to succeed, and to print just this.
expect_output() {
  printf '%s\n' "$1" > expected
  stet run > actual
  diff expected actual
}

# An example shows each line that it prints in a comment, after the call that prints it.
shown_by() { sed -n 's|.*Console\.print(.*)  // ||p' "$1"; }

for example in examples/*; do
  echo "The example at line $(basename "$example" .txt)"
  cp "$example" src/main.stet
  expect_output "$(shown_by "$example")"
done
