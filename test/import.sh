#!/bin/sh
# A project that imports the package proves some of its claims again, and can fail where the
# package's own proof passes. This runs the README's examples in such a project, and proves one.
set -eu

package=$PWD
work=$(mktemp -d)
trap 'rm -rf "$work"' EXIT

stet new "$work/user" tool empty >/dev/null
cd "$work/user"
stet add "$package" local/auditor >/dev/null
rm -f src/main.tests

# The README's fenced blocks come in pairs: a program, and then what it prints.
block() { awk -v wanted="$1" '/^```/ { fences++; next } fences == 2 * wanted - 1' "$package/README.md"; }
for program in 5 3 1; do
  block $program >src/main.stet
  block $((program + 1)) >"$work/expected"

  stet run src/main.stet >"$work/printed"
  diff "$work/expected" "$work/printed"
done

stet prove
