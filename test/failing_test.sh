#!/bin/sh
# Only `stet test` itself shows how a failure prints. So this turns the README's first example into
# a test, in a project that imports the package, and reads what that prints.
set -eu

package=$PWD
work=$(mktemp -d)
trap 'rm -rf "$work"' EXIT

stet new "$work/user" tool empty >/dev/null
cd "$work/user"
stet add "$package" local/auditor >/dev/null

block() { awk -v wanted="$1" '/^```/ { fences++; next } fences == 2 * wanted - 1' "$package/README.md"; }

# The test has to fail, and show each line of $work/expected in turn, indented by two more spaces.
expect_report() {
  if stet test >"$work/printed" 2>&1; then
    echo "the test passed"
    exit 1
  fi

  sed -n '/^  fault: /,/^  again: /s/^  //p' "$work/printed" | sed '$d' | diff "$work/expected" -
}

block 1 | sed \
  -e 's/^fn main()/test "the example"/' \
  -e 's/Console.print("{watcher.audit(\(.*\))}")/watcher.check(\1)/' >"$work/example"

cp "$work/example" src/main.tests
block 2 >"$work/expected"
expect_report

sed 's/:remove(\[3\], 1)/:remove([1], 1)/' "$work/example" >src/main.tests
stet test
