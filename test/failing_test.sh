#!/bin/sh
# Only `stet test` itself shows how a failure prints. So this turns the README's first example into
# a test, in a project that imports the package, and reads what that prints.
set -eu
. test/helpers/user_project.sh

# The test has to fail, and show each line of $work/expected in turn, indented by two more spaces.
expect_report() {
  if stet test "$@" >"$work/printed" 2>&1; then
    echo "the test passed"
    exit 1
  fi

  sed -n '/^  fault: /,/^  again: /s/^  //p' "$work/printed" | sed '$d' | diff "$work/expected" -
}

# Turns a program that prints a report into a test, with `expect_clean` as the README recommends.
as_test() {
  sed -e 's/^fn main()/test "the example"/' \
    -e 's/did, will }/did, expect_clean, will }/' \
    -e 's/Console.print("{\(.*\)}")/expect_clean(\1)/'
}

block "Audit an operation" 1 | as_test >"$work/example"
cp "$work/example" src/main.tests
block "Audit an operation" 2 >"$work/expected"
expect_report

sed 's/:remove(\[3\], 1)/:remove([1], 1)/' "$work/example" >src/main.tests
stet test >"$work/printed" 2>&1
if grep "reached no expect" "$work/printed"; then exit 1; fi

# Any report shows just as a program prints it, however long it is and whatever its ids hold.
cat >src/main.stet <<'END'
import local/auditor { Auditor, Item, did, will }

fn main() {
  odd = Item { id: "\"é\n\{} {"long ".repeat(200)}" }
  var watcher = Auditor.new(List.filled_by(500, index => Item { id: "{index}" }))
  stream = [will(:reset([]))] + List.filled_by(500, index => did(:remove([index], 1)))
  Console.print("{watcher.audit(stream, [odd])}")
}
END
stet run src/main.stet >"$work/expected"
grep -q "long long" "$work/expected"
as_test <src/main.stet >"$work/long"
echo 'fn main() {}' >src/main.stet
cp "$work/long" src/main.tests

# Without a folder, `stet test` stops at about 30 lines, and says to give it one.
expect_report src
