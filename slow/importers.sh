#!/bin/sh
# Releases a program for each mix of the package's functions that have claims, since the prover's
# search depends on which code a program reaches. Run it from the package's top.
set -eu

release() {
  test/importer.sh "import local/rowfit { Aisles, Lanes, Point, Rules, Site, plan }

fn main() {
  outline = [(0, 0), (20, 0), (20, 1), (0, 1)].map(((x, y)) => Point { x, y })
  aisles = Aisles { max_run: 3, width: 1, lanes: Lanes {} }
  layout = plan(Site { outline }, Rules { length: 2, depth: 1, aisles })[0]
  Console.print(\"$1\")
}" "$2"
}

release "{layout.unit_count}" "9"
release "{layout.units().size}" "9"
release "{layout.lanes().size}" "2"
release "{layout.units().size} {layout.lanes().size} {layout.row_count()} {layout.angle()}" "9 2 1 0"
