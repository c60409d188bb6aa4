# rowfit

Fits regular rows of identical units, such as solar panels, market stalls or garden beds, inside an
irregular outline with obstacles. It tries rows along and square to each side of the outline, slides
them across, chooses each row's aisles, and returns the layouts that hold the most.

Add it to your project with `stet add PATH/TO/rowfit local/rowfit`.

```stet
import local/rowfit { Aisles, Obstacle, Point, Rules, Site, plan }

fn main() {
  // A market square with a fountain. Lengths are in centimeters.
  corners = [(0, 0), (4000, 0), (4600, 2400), (500, 3000)]
  fountain = Obstacle { corners: [Point { x: 2200, y: 1400 }], clearance: 400 }
  site = Site {
    outline: corners.map(((x, y)) => Point { x, y }),
    setback: 150,
    obstacles: [fountain],
  }

  stalls = Rules {
    length: 300,
    depth: 250,
    row_gap: 300,
    min_run: 2,
    aisles: Aisles { max_run: 5, width: 200 },
  }

  layouts = plan(site, stalls)
  best = layouts.first() else return Console.print("No stalls fit.")
  Console.print("{best.unit_count} stalls at {best.angle().to_fixed(1)} degrees")
  for unit in best.units() {
    at = unit.corners[0]
    Console.print("Row {unit.row}, stall {unit.number}: {at.x.to_fixed(0)}, {at.y.to_fixed(0)}")
  }
}
```

demo/main.stet plans a solar field and draws it:

    stet build demo/main.stet -o tmp/demo && tmp/demo > field.svg

## What you give it
Coordinates and lengths are whole numbers in one unit of your choice, such as millimeters.

| Field | Meaning | Default |
|-|-|-|
| `Site.outline` | Three or more corners, going round in either direction | |
| `Site.setback` | The clearance from the outline | 0 |
| `Site.obstacles` | The holes, each with its `corners` and its `clearance`. One corner makes a post, and two make a fence. They may overlap each other and the outline | None |
| `Rules.length`, `depth` | A unit's size along its row, and across it | |
| `Rules.gap`, `row_gap` | The space between neighbors in a run, and between rows | 0 |
| `Rules.min_run` | The fewest units in a run, which is an unbroken line of them | 1 |
| `Rules.aisles` | An aisle of `width` follows at most `max_run` units | None |
| `Search.keep` | The most layouts to return | 5 |
| `Search.slides` | How many even steps the rows take in sliding across by one row. Offsets that rest a row against a parallel side are tried too | 32 |
| `Search.longest_sides` | Takes directions from only this many sides | All |

A `Search` is `plan`'s optional third argument. `plan` fails with a `Problem`, which prints as a
sentence, if a ring has too few corners or crosses itself, or if a number is out of range. To keep
the arithmetic exact, no length and no distance along x or y from the outline's first corner may be
over 10^8 (100 km in millimeters), and coordinates stay within ±10^12.

## What you get
The best layout in each of the best directions, with the most units first. The list is empty if no
candidate holds any. A `Layout` has `unit_count`, `row_count()`, `angle()`, `offset()` and `units()`.
Each `Unit` has its `row`, its `run` and `number` in that row, all from 1, and four `corners` as floats.

A field a kilometer across with 130,000 panels takes about 0.3 s with 50 sides and 50 obstacles, and
6 s with 1,000 sides, or 0.1 s if only the longest 10 are used. The time grows with directions ×
offsets × (sides + rows + runs), and the memory with the rows and runs.

## What's proved
These hold for every layout that `plan` returns, in the whole-number coordinates that it works in:
- No side of the outline or of an obstacle enters a run, or comes closer to it than its clearance.
- No run is shorter than the minimum or longer than the limit, and a row's runs are at least an aisle
  apart. Rows are at least the row gap apart.
- The layouts are in order, and no direction and offset that was tried holds more than the first.
- `units()` lists `unit_count` units, numbered from 1 in each row, and no two share a row and number.

## What's only tested
- That runs are on the right side of those edges: inside the outline, and outside the obstacles.
- The units' corners: spacing them along their run, and converting them to your coordinates.
- That the right directions and offsets are tried, and that each row holds as many units as it could.
- That bad input is refused and good input isn't.

The tests measure the layouts of random sites with separate geometry, and compare their counts with
brute force. Overflow and indexes are checked at run time, and tested at the ends of the ranges.
