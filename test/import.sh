#!/bin/sh
# A project that imports the package proves some of its claims again, and can fail where the
# package's own proof passes. This runs and proves the README's example in such a project.
set -eu

package=$PWD
work=$(mktemp -d)
trap 'rm -rf "$work"' EXIT

stet new "$work/user" tool empty >/dev/null
cd "$work/user"
stet add "$package" local/auditor >/dev/null
rm -f src/main.tests

# The README's first fenced block is the program, and its second is what that prints.
block() { awk -v wanted="$1" '/^```/ { fences++; next } fences == 2 * wanted - 1' "$package/README.md"; }
block 1 >src/main.stet
block 2 >"$work/expected"

stet run src/main.stet >"$work/printed"
diff "$work/expected" "$work/printed"
stet prove
