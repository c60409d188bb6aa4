#!/bin/sh
# Releases README.md's first example from a new project, with nothing from this machine's cache.
# An importer isn't given proofs/found/, so its release has to find the package's proofs again.
set -eu

package=$PWD
project=$(mktemp -d)
trap 'rm -rf "$project"' EXIT
cd "$project"

stet new . tool
stet add "$package" local/rowfit
rm -r src/* test
awk '/^```/ { if (is_inside) exit; is_inside = 1; next } is_inside' "$package/README.md" > src/main.stet
stet release --fresh

out/main > printed
head -n 1 printed
test "$(head -n 1 printed)" = "46 stalls at 0.0 degrees"
