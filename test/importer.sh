#!/bin/sh
# Releases a program from a new project, with nothing from this machine's cache, and runs it.
# An importer isn't given proofs/found/, so its release has to find the package's proofs again.
#
# The arguments are the program's text and the first line that it should print. With none, it's
# README.md's first example.
set -eu

program=${1:-$(awk '/^```/ { if (is_inside) exit; is_inside = 1; next } is_inside' README.md)}
expected=${2:-46 stalls at 0.0 degrees}
package=$PWD
project=$(mktemp -d)
trap 'rm -rf "$project"' EXIT
cd "$project"

stet new . tool
stet add "$package" local/rowfit
rm -r src/* test
printf '%s\n' "$program" > src/main.stet
stet release --fresh

out/main > printed
echo "It printed: $(head -n 1 printed)"
test "$(head -n 1 printed)" = "$expected"
