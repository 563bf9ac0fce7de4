#!/bin/sh
# Runs the largest bare streams through a built program, which checks their verdicts and times.
set -eu

work=$(mktemp -d)
trap 'rm -rf "$work"' EXIT

stet build bench/sizes.stet -o "$work/sizes" >/dev/null
"$work/sizes"
