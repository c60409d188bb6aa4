# rowfit

rowfit is a Stet package that fits rows of identical units, such as solar panels, market stalls or
garden beds, inside an irregular outline with obstacles. You describe the site and the units, and
`plan` returns the layouts that hold the most, with the place and the number of every unit.

## An example
Make a project with `stet new market tool`. In its folder, run
`stet add PATH/TO/rowfit local/rowfit`, and replace everything in src/ and test/ with this, as
src/main.stet:

```stet
import local/rowfit { Aisles, Obstacle, Point, Rules, Site, plan }

fn main() {
  // A market square with a fountain. Lengths are in centimeters.
  corners = [(0, 0), (4000, 0), (4600, 2400), (500, 3000)]
  fountain = Obstacle { corners: [Point { x: 2200, y: 1400 }], clearance: 400 }
  site = Site {
    outline: corners.map(((x, y)) => Point { x, y }),
    setback: 150,
    obstacles: [fountain],
  }

  stalls = Rules {
    length: 300,
    depth: 250,
    row_gap: 300,
    min_run: 2,
    aisles: Aisles { max_run: 5, width: 200 },
  }

  layouts = plan(site, stalls)
  best = layouts.first() else return Console.print("No stalls fit.")
  Console.print("{best.unit_count} stalls at {best.angle().to_fixed(1)} degrees")
  for unit in best.units() {
    at = unit.corners[0]
    Console.print("Row {unit.row}, stall {unit.number}: {at.x.to_fixed(0)}, {at.y.to_fixed(0)}")
  }
}
```

`stet run src/main.stet` then prints 47 lines, which start like this:

```text
46 stalls at 0.0 degrees
Row 1, stall 1: 219, 150
Row 1, stall 2: 519, 150
Row 1, stall 3: 819, 150
```

`stet release` needs no extra steps. It proves the package's claims again, which takes about a
minute the first time.

For a larger example, this draws a solar field when you run it in rowfit's own folder:

    stet build demo/main.stet -o tmp/demo && tmp/demo > field.svg

## How it searches
Units stand in straight rows. A *run* is an unbroken line of them within a row, and an *aisle* is a
clear way between two runs. `plan` varies three things:
- The *direction* of the rows is along or square to a side of the outline.
- The *offset* is how far the rows are slid across. It goes in even steps, and also rests a row
  against the far edge of the site and against both faces of each side that's parallel to the rows,
  as closely as the setback or the clearance allows.
- The *shift* is how far the *lanes* are moved along the rows. Lanes are aisles that run straight
  through every row, and there's only a shift if you ask for them.

A *candidate* is the site as it's filled in one direction, at one offset and one shift. Each of its
rows holds as many units as it can. Of the ways to do that, a row takes the one whose first run
starts earliest and then is longest, and it does the same for each later run.

Each direction's best candidate becomes a layout. Ties go to the smaller offset, and then to the
smaller shift.

## What you give it
`plan` takes a `Site`, its `Rules` and, if you like, a `Search`. Coordinates and lengths are whole
numbers in one unit of your choice, such as millimeters.

| Field | Meaning | Default |
|-|-|-|
| `Site.outline` | Three or more corners, going round in either direction | |
| `Site.setback` | The clearance from the outline | 0 |
| `Site.obstacles` | The holes, each with its `corners` and its `clearance`. One corner makes a post, and two make a fence. They may overlap each other and the outline | None |
| `Rules.length`, `depth` | A unit's size along its row, and across it | |
| `Rules.gap`, `row_gap` | The space between neighbors in a run, and between rows | 0 |
| `Rules.min_run` | The fewest units in a run | 1 |
| `Rules.aisles` | [An aisle](#aisles) of `width` follows at most `max_run` units | None |
| `Aisles.lanes` | Lines the aisles up as [lanes](#lanes) | None |
| `Rules.max_units` | [A cap](#a-cap) on a layout's units, from 1 to 2^63 - 1 | None |
| `Search.keep` | The most layouts to return | 5 |
| `Search.slides` | How many even steps the offset takes to cross one row and its gap | 32 |
| `Search.longest_sides` | Takes directions from only this many sides | All |

The outline and each obstacle are *rings*. A ring's inside is the ground that it goes around, unless
it goes back around just as often. **So give each hole as an obstacle.** If you draw one as a loop
of the outline that goes round the same way, it counts as ground and is filled.

### Aisles
If you ask for aisles, there's one between every two neighboring runs in a row, however short they
are. The ends of a row need none. Each row chooses its own, so without lanes they needn't line up.

An aisle is one rectangle, as deep as the row and as wide as `width`, or as `gap` if that's more.
Narrower pieces don't add up to one. No obstacle enters or covers it, not even a post or a fence,
though one may touch it. It may lie in a clearance, in the setback or outside the outline.

### Lanes
A lane is a straight strip across the whole site, square to the rows and as wide as an aisle. The
*block* between two lanes is just as long as a run of `max_run` units, and every run lies within one
block. Where an obstacle stands in a lane, that row finds another aisle.

```stet
// Import Lanes and Line too.
from_gate = Line { from: Point { x: 1000, y: 0 }, to: Point { x: 1000, y: 3000 } }
lanes = Lanes { line: from_gate, only_clear: true }
with_lanes = Rules { ..stalls, aisles: Aisles { max_run: 5, width: 200, lanes } }
for layout in plan(site, with_lanes) {
  for lane in layout.lanes() { Console.print("A lane starts at x = {lane.corners[0].x}") }
}
```

With plain `Lanes {}`, the shift crosses one block and one lane in 32 even `steps`, and the shift
that ends a block at the site's far end is tried too. At a shift of 0, a block starts at the near
end. Those ends are the outline's furthest corners along the rows, each moved in by the setback.

A `line` centers a lane on the endless line through its two points, which may miss the site, and
lays the rows square to it. That leaves one direction and one shift, so `steps` and `longest_sides`
have no effect.

A lane is *blocked* if an obstacle enters its strip anywhere, even between the rows or beyond the
outline. Touching doesn't count, nor does a clearance or the outline, so a clear lane may still
leave the site and come back. With `only_clear`, a candidate that would list a blocked lane is
*passed over*, which may leave no layouts.

### A cap
If you need fewer units than the site could hold, give a cap, as in
`Rules { ..stalls, max_units: 30 }`. A candidate that holds more gives up as few as it can, back
from the end of its last row, and the rest keep their places and numbers. A run that would be left
shorter than `min_run` goes whole. So a layout may fall short of the cap by less than `min_run`, and
a cap below `min_run` gives no layouts.

The units that remain then decide a candidate's count, rows, lanes and rank, and whether it's passed
over. Many may tie at the cap, so the first layout needn't have the direction or the offset that it
would have with no cap.

## What you get
The layouts come with the most units first, and the list is empty if no candidate holds any. A
`Layout` has `unit_count`, `row_count()`, `angle()`, `offset()`, `units()` and `lanes()`. The angle
is in degrees from the x axis toward the y axis, more than -90 and at most 90.

Each `Unit` has its `row`, its `run` and `number` in that row, all from 1, and four `corners` as
floats. Facing along the angle with y up, row 1 is on the right and unit 1 is the nearest.

`lanes()` lists, in order along the rows, each lane that has a unit before it and a unit after it in
any rows, and always the lane on your line. A `Lane` has `is_blocked`, and four `corners` in the
same order as a unit's, from the outer edge of the first row to that of the last.

### Near twins
Only sides that are exactly parallel share a direction, since even a small turn can change the count
a lot. So on a curved or a surveyed outline, layouts that are a fraction of a degree apart can fill
the list. To see past them, raise `keep`, and skip each layout that's close in angle to a better
one:

```stet
// Import Search too. An angle near -90 is close to one near 90.
var shown = List<F64>()
for layout in plan(site, stalls, Search { keep: 100 }) {
  angle = layout.angle()
  if shown.all(other => 1.0 < (angle - other).abs() < 179.0) {
    shown.push(angle)
    Console.print("{layout.unit_count} stalls at {angle.to_fixed(1)} degrees")
  }
}
```

A `keep` of twice the number of sides leaves none out, though each layout that's kept takes memory.

## Limits
`plan` fails with a `Problem`, which prints as a sentence, in these cases:
- A ring has too few corners, or two of its sides cut through each other. A ring that crosses itself
  exactly at a corner isn't refused.
- A line's two points are the same.
- A number is out of range. To keep the arithmetic exact, coordinates stay within ±10^12. No length,
  and no point's distance along x or y from the outline's first corner, may be over 10^8, which is
  100 km in millimeters. `slides` and `steps` are at most 10^8 too.
- Nothing else is wrong, but the site's rows times its runs come to over 1,000,000. That's
  `:too_large`, and usually means that the site and its units aren't in the same unit of length.

For that last limit, take the outline's width along x or its height along y, whichever is more. The
rows are that divided by `depth` plus `row_gap`. The runs are that divided by the length of a full
run, with its gaps, plus one aisle, or 1 if there are no aisles. Both are rounded up, and nothing
else counts, not even a cap.

A plain site at the limit takes from 0.1 GB to a little over 1 GB to plan, and more if many sides or
obstacles come near each row. **The limit isn't on units.** `units()` takes 88 bytes for each, and a
site within the limit can hold 10^12. So look at `unit_count` first, or give a cap.

## How long it takes
The time grows with directions × offsets × (sides + rows + runs), where a side counts once for each
row that it comes near. Lanes fill the rows again for each shift. The memory grows with that sum,
and with the offsets and the shifts.

These times are for a field a kilometer across, with room for 130,000 to 160,000 panels in runs of 6
to 28. **A setback can turn seconds into minutes,** because it brings each side near more rows, as a
clearance does for an obstacle.

| The field | Plain | A 10 m setback | A 50 m setback | Lanes |
|-|-|-|-|-|
| 50 sides | 0.2 s | 0.4 s | 0.8 s | |
| 50 sides and 50 obstacles | 0.3 s | | | 5 s |
| 1,000 sides | 5 s | 37 s | 166 s | 1 minute |
| 1,000 sides, `slides: 4` | 1 s | 10 s | 40 s | |
| 1,000 sides, `longest_sides: 10` | 0.1 s | 0.6 s | 2 s | 0.6 s |
| A square with 1,000 obstacles | 5 s | | | Over 2 minutes |

To save time, set `longest_sides` first. With 1,000 sides and the 50 m setback, it gives 103,346
panels in place of 103,360. You can also take fewer `slides`, or draw the outline with fewer
corners. On the field with 50 obstacles, lanes take 1 s with 4 `steps`, and 0.01 s with a line. They
cost units too: it holds 129,890 panels with them and 130,477 without.

A cap saves time only when candidates meet it exactly. A direction stops at its first such candidate
that isn't passed over, and the search stops once `keep` directions have one. With a cap of 30, the
square takes 0.02 s with lanes. Without them its runs of 28 never make 30, so it takes the full 5 s.

Four other things cost more:
- With aisles, an obstacle's sides count twice in each row that has a break.
- A break in a row that's narrower than an aisle, and has no obstacle in it, adds a step for each
  unit that would fit in an aisle.
- Finding the blocked lanes grows with the lanes times the obstacles' sides.
- Checking a ring grows with the square of its corners: 0.1 s for 10,000, and 12 s for 100,000.

## What's proved
These rules are proved of every layout that `plan` returns, and of the units and lanes that it
lists.
- **Units** are wholly inside the outline and outside each obstacle, and keep the setback and each
  clearance. None is smaller than you asked. No two overlap, or stand closer than the gap, the aisle
  or the row gap that belongs between them. Neighbors in a run have just the gap between them.
- **Runs** have from `min_run` to `max_run` units. If you ask for aisles, neighboring runs have a
  full aisle between them that no obstacle enters or covers.
- **Numbers** of runs and units go from 1 in each row, in order along it. No two units share a row
  and a number, and there are `unit_count` of them.
- **Lanes** have the width and the spacing that are given above, and no unit stands in one, listed
  or not. `lanes()` lists just the ones that it should, with the right corners and `is_blocked`.
  With `only_clear`, none of those is blocked. With a line there's at most one layout, with its rows
  square to the line and a lane centered on it.
- **The cap** is never exceeded. It only takes units off the end of a candidate, and no more than it
  has to. The rest keep their places and numbers.

These are proved of the search:
- Without a line, it tries rows along and square to each side, and in no other direction. With
  `longest_sides`, it tries that many of the longest. Where that limit falls among sides of equal
  length, it isn't proved that any of those is tried.
- It tries each of the offsets and shifts that are described above, in every pairing, and no other
  shift.
- It passes a candidate over exactly when `only_clear` says to. Of all the others, even those that a
  cap saves it from filling, none holds more than the first layout.
- Each layout is its direction's best, with ties settled as described. The layouts are in order, and
  a direction that holds units is only left out if `keep` layouts outrank it. Directions that tie
  stay in the order that they were tried.
- It stops at the cap as soon as [How long it takes](#how-long-it-takes) says.
- `plan` refuses just the input that [Limits](#limits) lists, and says `:too_large` in just that
  case.

The proofs have their own limits:
- They compare candidates as the package fills them, so code that left rows empty would pass them
  all.
- A slanted direction rounds lengths up a little. "Just the gap", and a lane's width and spacing,
  mean those rounded lengths, which are proved never to shrink.
- They're about exact rectangles. The corners that you get are floats, each proved to be within
  about 0.001 of the exact one, wherever its coordinates are within ±10^12.
- It isn't proved that a call finishes, or that it won't panic or run out of memory. A rule that
  compares a layout with a candidate assumes that the candidate can be worked out.

## What's only tested
- No free ground is missed, and each row holds the most that it could before any cap, with each run
  as early and then as long as that allows.
- Rounding makes sizes and clearances grow by no more than a part or two in 10^8.
- Parallel sides count as one direction, directions are tried from the longest side down, and
  `longest_sides` uses no others.
- `angle()`, `offset()`, `row_count()` and the defaults are right, and no row number is skipped.
- The right `Problem` is reported for input that's wrong in some other way than its size.
- The arithmetic doesn't overflow at the ends of the ranges. That's also checked at run time.

The tests measure the layouts of random sites with separate geometry, and compare them with slow
models that try every position.

## Working on the package
AGENTS.md says where things are, and NOTES.md has the rules that must always hold. Run
`stet prove --thorough` and `stet test --thorough --scripts` before a change lands. The second
releases the example above from a new project. After you change a proof, also run slow/importers.sh,
which does that for four more programs.
