#!/bin/sh
# Checks that a user's program can't compare Numbers in a way that couldn't say undecided, or
# change where one came from.
# Code in this package may use `==` on them, so this builds a project that adds the package.
set -eu

package=$PWD
project=$(mktemp -d)
trap 'rm -rf "$project"' EXIT
cd "$project"
cp "$package/package.stet" .
mkdir src
stet add "$package" local/infinitesimal

# Checks a program that prints the expression, and leaves the compiler's words in report.txt.
compiles() {
  cat > src/main.stet <<END
import local/infinitesimal { Number }

fn main() {
  (a, b) = (Number(1), Number.epsilon())
  Console.print("{$1}")
}
END
  stet check > report.txt 2>&1
}

expect_accepted() {
  compiles "$1" && return
  echo "$1 should compile:"
  cat report.txt
  exit 1
}

expect_refused() {
  ! compiles "$1" && grep -q "src/main.stet:5:.*error: $2:" report.txt && return
  echo "$1 should be refused as $2:"
  cat report.txt
  exit 1
}

expect_accepted 'a.compare(b)'
expect_accepted 'a.ordinary_part() == b.ordinary_part()'
expect_refused 'a == b' not-comparable
expect_refused 'a != b' not-comparable
expect_refused 'a <= b' not-comparable
expect_refused '[a].has(b)' unmet-trait
expect_refused 'Set.of([a, b]).size' unmet-trait
expect_refused 'b.marked(:first)' not-public
