#!/bin/sh
# A project that imports the package proves some of its claims again, and can fail where the
# package's own proof passes. This runs the README's examples in such a project, and proves one.
set -eu
. test/helpers/user_project.sh

# Each of these sections has a program, and then what it prints.
for section in "A model that counts a destination before the move" \
  "A model that gives only positions and counts" "Audit an operation"; do
  block "$section" 1 >src/main.stet
  block "$section" 2 >"$work/expected"

  stet run src/main.stet >"$work/printed"
  diff "$work/expected" "$work/printed"
done

stet prove

block "Audit in a test" 1 >src/main.tests
stet test >"$work/printed" 2>&1
grep -q "1 test passed" "$work/printed"
