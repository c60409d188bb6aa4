# rowfit

Fits regular rows of identical units, such as solar panels, market stalls or garden beds, inside an
irregular outline with obstacles. It tries rows along and square to each side of the outline, slides
them across, chooses each row's aisles or lines them up as lanes, and returns the layouts that hold
the most.

Add it to your project with `stet add PATH/TO/rowfit local/rowfit`.

```stet
import local/rowfit { Aisles, Obstacle, Point, Rules, Site, plan }

fn main() {
  // A market square with a fountain. Lengths are in centimeters.
  corners = [(0, 0), (4000, 0), (4600, 2400), (500, 3000)]
  fountain = Obstacle { corners: [Point { x: 2200, y: 1400 }], clearance: 400 }
  site = Site {
    outline: corners.map(((x, y)) => Point { x, y }),
    setback: 150,
    obstacles: [fountain],
  }

  stalls = Rules {
    length: 300,
    depth: 250,
    row_gap: 300,
    min_run: 2,
    aisles: Aisles { max_run: 5, width: 200 },
  }

  layouts = plan(site, stalls)
  best = layouts.first() else return Console.print("No stalls fit.")
  Console.print("{best.unit_count} stalls at {best.angle().to_fixed(1)} degrees")
  for unit in best.units() {
    at = unit.corners[0]
    Console.print("Row {unit.row}, stall {unit.number}: {at.x.to_fixed(0)}, {at.y.to_fixed(0)}")
  }
}
```

demo/main.stet plans a solar field with lanes, and draws it:

    stet build demo/main.stet -o tmp/demo && tmp/demo > field.svg

## What you give it
Coordinates and lengths are whole numbers in one unit of your choice, such as millimeters.

| Field | Meaning | Default |
|-|-|-|
| `Site.outline` | Three or more corners, going round in either direction | |
| `Site.setback` | The clearance from the outline | 0 |
| `Site.obstacles` | The holes, each with its `corners` and its `clearance`. One corner makes a post, and two make a fence. They may overlap each other and the outline | None |
| `Rules.length`, `depth` | A unit's size along its row, and across it | |
| `Rules.gap`, `row_gap` | The space between neighbors in a run, and between rows | 0 |
| `Rules.min_run` | The fewest units in a run, which is an unbroken line of them | 1 |
| `Rules.aisles` | A clear aisle of `width` follows at most `max_run` units | None |
| `Rules.max_units` | The most units that a layout may hold, as [a cap](#a-cap) from 1 to 2^63 - 1 | None |
| `Aisles.lanes` | Makes the aisles run straight through every row, as [lanes](#lanes) | None |
| `Lanes.steps` | How many even steps the lanes take in sliding along by one block and one lane. The shift that ends a block at the site's far end is tried too | 32 |
| `Lanes.line` | Centers a lane on the endless line through `from` and `to`, and lays the rows square to it | None |
| `Lanes.only_clear` | Passes over each candidate that would list a blocked lane, which may leave no layouts | false |
| `Search.keep` | The most layouts to return | 5 |
| `Search.slides` | How many even steps the rows take in sliding across by one row. Offsets that rest a row against a parallel side are tried too | 32 |
| `Search.longest_sides` | Takes directions from only this many sides | All |

A `Search` is `plan`'s optional third argument. `plan` fails with a `Problem`, which prints as a
sentence, if a ring has too few corners, if two of its sides cut through each other, if a line's
two points are the same, or if a number is out of range. To keep the arithmetic exact, no length and
no distance along x or y from the outline's first corner may be over 10^8 (100 km in millimeters),
and coordinates stay within ±10^12. That goes for a line's points too.

A ring that crosses itself exactly at a corner isn't refused. Give each hole as an obstacle: if you
draw it as a loop of the outline that goes round the same way, it counts as ground and is filled.

### How large a site may be
If nothing else is wrong, `plan` fails with `:too_large` when the rows times the runs come to over
1,000,000. That usually means that the site and its units aren't in the same unit of length.
- The breadth is the outline's width along x or its height along y, whichever is more.
- The rows are the breadth divided by `depth` plus `row_gap`, rounded up.
- The runs are the breadth divided by the length of a full run, with its gaps, plus one aisle, rounded
  up. The aisle is widened to the gap as usual. Without aisles, the runs are 1.

Nothing else affects this, not even a cap. A plain site at the limit takes from 0.1 GB to a little
over 1 GB to plan, and more if many sides or obstacles come near each row.

The limit isn't on units. A layout only stores its runs, but `units()` takes 88 bytes for each unit
that it lists, and a site within the limit can hold 10^12. So look at `unit_count` first, or give a cap.

### What an aisle is
If you ask for aisles, there's one between every two neighboring runs in a row, however short they
are. It's one rectangle, as deep as the row and as wide as `width`, or as `gap` if that's more. No
obstacle enters or covers it, not even a post or a fence, though one may touch its edge.

It may lie before an obstacle, after it or between two, but narrower pieces don't add up to one. Only
obstacles block it, so it may lie in a clearance, in the setback, or where the row leaves the outline
and comes back. The ends of a row need none. Each row chooses its own, so they needn't line up,
unless you ask for lanes.

### Lanes
A lane is a straight strip across the whole site, square to the rows and as wide as an aisle. Lanes
are evenly spaced, and the block between two is just as long as a run of `max_run` units. Every run
lies within one block. Where an obstacle stands in a lane, that row finds another aisle.

```stet
// Import Lanes and Line too. `Lanes {}` alone lets the lanes slide to wherever the most units fit.
from_gate = Line { from: Point { x: 1000, y: 0 }, to: Point { x: 1000, y: 3000 } }
lanes = Lanes { line: from_gate, only_clear: true }
with_lanes = Rules { ..stalls, aisles: Aisles { max_run: 5, width: 200, lanes } }
for layout in plan(site, with_lanes) {
  for lane in layout.lanes() { Console.print("A lane starts at x = {lane.corners[0].x}") }
}
```

The site's near and far ends are the outline's furthest corners along the rows, each moved in by the
setback. A shift is how far past the near end a block starts. Every shift is tried with every offset,
and ties go to the smaller offset, and then the smaller shift. A line has just one direction and one
shift, so `steps` and `longest_sides` don't affect it. It may miss the site.

A lane is blocked if an obstacle enters its strip anywhere, even between the rows or beyond the
outline. Posts and fences count. Touching doesn't, nor does a clearance or the outline, so a clear
lane may still leave the site and come back.

### A cap
If you need fewer units than the site could hold, give the most that you want.

```stet
layouts = plan(site, Rules { ..stalls, max_units: 30 })
```

A candidate that holds more gives up its last units, back from the end of its last row, and no more
than it has to. The rest keep their places and numbers. A run that would be left shorter than
`min_run` goes whole, so a layout may fall short of the cap by less than `min_run`, and a cap below
`min_run` gives no layouts.

Each candidate is then judged by the units that remain: its count, its rows, its lanes, whether it's
passed over for a blocked lane, and its rank. Many may reach the cap and tie, so the first layout
needn't have the direction or the offset that it would have with no cap.

A cap saves time when candidates meet it exactly, since later ones could only tie. A direction stops
at its first such candidate that isn't passed over, and the search stops once `keep` directions have
one. The square field below, with 1,000 obstacles and lanes, takes 0.02 s with a cap of 30, and over
two minutes with none. A cap saves nothing where every candidate falls short of it, whether the site
is too small or the last run goes whole. With no lanes, that field's runs of 28 never make 30, as
`min_run` is 6, so a cap of 30 takes the full 5 s, where one of 28 takes 0.003 s.

## What you get
The best layout in each of the best directions, with the most units first. The list is empty if no
candidate holds any. A `Layout` has `unit_count`, `row_count()`, `angle()`, `offset()` and `units()`.
Each `Unit` has its `row`, its `run` and `number` in that row, all from 1, and four `corners` as floats.

One rule settles every row, with or without lanes. Of the ways to fill it that hold the most, it takes
the one whose first run starts earliest, and then is longest. It then does the same for the second
run, and so on. Any cap comes after that.

`lanes()` lists, in order along the rows, each lane that has a unit before it and a unit after it in
any rows, and always the lane on your line. A `Lane` has `is_blocked`, and four `corners` in the same
order as a unit's, from the outer edge of the first row to that of the last.

### Near twins
Only sides that are exactly parallel share a direction. Those that are nearly parallel keep their
own, since their counts can differ a lot. So on a curved or a surveyed outline, layouts that are a
fraction of a degree apart can fill the list. To see past them, raise `keep`, and skip each layout
that's close in angle to a better one:

```stet
// Import Search too. An angle near -90 is close to one near 90.
var shown = List<F64>()
for layout in plan(site, stalls, Search { keep: 100 }) {
  angle = layout.angle()
  if shown.all(other => 1.0 < (angle - other).abs() < 179.0) {
    shown.push(angle)
    Console.print("{layout.unit_count} stalls at {angle.to_fixed(1)} degrees")
  }
}
```

There are at most two directions for each side, so a `keep` of twice the sides leaves none out. Each
layout that's kept takes memory, and a cap then saves less time.

### How long it takes
The time grows with directions × offsets × (sides + rows + runs), where a side counts once for each
row that it comes near. The memory grows with that sum, and with the offsets.

**A setback can turn seconds into minutes,** because it brings each side near more rows, as a
clearance does for an obstacle's sides. These times are for a field a kilometer across, with about
130,000 panels and no lanes:

| Outline and search | No setback | 10 m | 50 m |
|-|-|-|-|
| 1,000 sides | 5 s | 37 s | 166 s |
| 1,000 sides, `slides: 4` | 1 s | 10 s | 40 s |
| 1,000 sides, `longest_sides: 10` | 0.1 s | 0.6 s | 2 s |
| 50 sides | 0.2 s | 0.4 s | 0.8 s |

To shorten them, set `longest_sides` first. With the 50 m setback, that gives 103,346 panels in place
of 103,360. You can also take fewer `slides`, draw the outline with fewer corners, or give
[a cap](#a-cap) if you need only so many units.

With no setback, the field with 50 sides and 50 obstacles takes 0.3 s. Three things cost more:
- With aisles, an obstacle's sides count twice in each row that has a break.
- A break in a row that's narrower than an aisle, and has no obstacle in it, adds a step for each
  unit that would fit in an aisle.
- Checking a ring grows with the square of its corners: 0.1 s for 10,000, and 12 s for 100,000.

Lanes cost units and time. The field with 50 sides and 50 obstacles holds 129,890 panels with lanes
and 130,477 without, and the demo's small field holds 576 and 611. Each offset's rows are measured
once, but filled again for each shift, and the shifts take memory as the offsets do. So that field
takes about 5 s with 32 steps, 1 s with 4, and 0.01 s with a line. With 32 steps, the one with 1,000
sides takes a minute, or 0.6 s if only the longest 10 are used, and a square one with 1,000 obstacles
takes over two minutes. None of those has a setback. Finding the blocked lanes grows with lanes × the
obstacles' sides.

## What's proved
These hold for every layout that `plan` returns, and for the units that its `units()` lists. With a
cap, every rule in this section is about the units that remain.
- Every point within a unit is inside the outline and outside each obstacle.
- Every run keeps the setback from the outline, and each obstacle's clearance from that obstacle.
- No unit is smaller than you asked. No two overlap, or stand closer than the gap in a row, the aisle
  between runs, or the row gap between rows. Neighbors in a run have just the gap between them.
- If you ask for aisles, any two neighboring runs in a row have a full aisle between them, which no
  obstacle enters or covers.
- The units that share a `row` and a `run` are no fewer than `min_run`, and no more than `max_run`.
- There are `unit_count` units. Runs and units are numbered from 1 in each row, in their order along
  it, and no two units share a row and number.

These hold of every layout's lanes:
- If you ask for lanes, they're as wide as an aisle and one full run apart, and no unit stands in
  one, whether it's listed or not. If you don't, none is listed.
- `lanes()` lists, in order, just those with a run before them and a run after them, and the one on
  your line. Each reaches from the first row's outer edge to the last row's.
- A lane is called blocked exactly when an obstacle enters its strip. With `only_clear`, no lane
  that's listed is blocked.
- With a line there's at most one layout. Its rows are square to the line, and a lane is centered on it.

These hold of a cap. A candidate is the site as it's filled in one direction, at one offset and shift.
- No layout holds more units than the cap.
- The cap only takes units off the end of a candidate. Each unit that remains covers the same ground,
  with the same row, run and number.
- A candidate that's within the cap is left as it is. Any other is cut back just far enough to be
  within the cap with no run too short, which may leave it short of the cap.

These hold of the search:
- Without a line, it tries rows along and square to each side, and in no other direction. With
  `longest_sides`, it tries that many of the longest. Where the limit falls among sides of equal
  length, it isn't proved that any of those is tried.
- It slides the rows across in even steps. It also tries a row as far across as the site reaches, and
  against both faces of each side that's parallel to the rows, allowing for the setback or clearance.
- With lanes that slide, it tries each even step from the near end and the shift that ends a block at
  the far end, with every offset, and no other shift.
- A candidate is passed over exactly when you ask for clear lanes and it would list a blocked one.
  The next three rules are about all the others, even those that a cap saves it from filling.
- The layouts come with the most units first, and no candidate holds more than the first.
- Each layout is the best candidate in its direction. Ties go to the smaller offset, and then the
  smaller shift.
- A direction that holds units is only left out if `keep` layouts outrank it. Directions that tie
  stay in the order that they were tried.
- Once a candidate meets the cap and isn't passed over, no other is filled in its direction. Once
  `keep` directions have one, no other direction is tried.
- `plan` refuses a ring with too few corners, a ring whose sides cross anywhere but at a corner, a line
  whose points are the same, and a number that's out of range. Any other site is refused as too large
  exactly when it's over [the limit](#how-large-a-site-may-be). It refuses nothing else.

### Where the proofs stop
- **Filling the rows well is only tested.** "Most" and "best" compare the candidates as the package
  fills them, so code that left rows empty would pass every proof.
- **Lengths are proved never to shrink.** A slanted direction rounds them up, and it's only tested
  that they grow by no more than a part or two in 10^8. "Just the gap", and a lane's width and
  spacing, mean those rounded lengths.
- **The rules are proved of exact rectangles.** The corners that you get are floats, each proved to be
  within about 0.001 of the exact one, wherever its coordinates are within ±10^12.
- **"Inside" is the ground that a ring goes around,** in either direction, unless it goes back around
  it just as often. So a hole that's drawn as a loop of the outline, going the same way, is inside.
- **It isn't proved that a call finishes,** or that it won't panic or run out of memory. Where a rule
  compares a layout with a candidate, it assumes that the candidate can be worked out.

## What's only tested
- That no free ground is missed, and that each row holds as many units as it could with its aisles
  clear and its lanes empty, before any cap.
- That each run in turn is as early, and then as long, as that count allows.
- That sizes grow by no more than one part in 10^8, and that clearances hardly grow.
- That parallel sides count as one direction, so that no two layouts have the same one.
- That directions are tried from the longest side down, and that `longest_sides` uses no others.
- `angle()`, `offset()`, `row_count()`, that no row number is skipped, the defaults, and which
  `Problem` is reported for input that's wrong in some other way than its size.

The tests measure the layouts of random sites with separate geometry, and compare each direction's
count with brute force. On sites made of boxes, a model gives the exact directions, offsets, units
and lanes, with and without a cap. Another gives the exact counts between slanted sides, with and
without a lane on a line. Overflow and indexes are checked at run time, and tested at the ends
of the ranges.

A program that imports the package proves its claims again when it's released, which takes about a
minute the first time. test/importer.sh releases the first example from a new project, and
slow/importers.sh does that for four more programs. Run both after you change a proof.
