# A script that sources this goes on in a new project that imports the package. It can keep other
# files in $work, which is removed when it ends.

package=$PWD
work=$(mktemp -d)
trap 'rm -rf "$work"' EXIT

stet new "$work/user" tool empty >/dev/null
cd "$work/user"
stet add "$package" local/auditor >/dev/null
rm -f src/main.tests

# `block HEADING N` prints the Nth fenced block in that section of the README, and fails without one.
block() {
  awk -v heading="## $1" -v wanted="$2" '
    /^## / { is_in_section = ($0 == heading) }
    is_in_section && /^```/ { fences++; next }
    is_in_section && fences == 2 * wanted - 1 { print; is_found = 1 }
    END { exit !is_found }
  ' "$package/README.md"
}
