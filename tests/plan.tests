import rowfit { Aisles, Obstacle, Point, Rules, Search, Site, plan }
import ./shapes { box, points }

const beds = Rules { length: 30, depth: 10 }

// Each layout's angle, and how many units it holds.
fn ranking(site: Site, rules: Rules, search: Search = Search {}) -> List<(Text, Int)> {
  plan(site, rules, search).map(layout => (layout.angle().to_fixed(1), layout.unit_count))
}

test "the direction that holds the most comes first, even if it's along the short side" {
  site = Site { outline: box(0, 0, 100, 60) }
  expect ranking(site, beds) == [("90.0", 20), ("0.0", 18)]
  expect ranking(site, beds, Search { keep: 1 }) == [("90.0", 20)]
}

test "a tie goes to the longest side" {
  expect ranking(Site { outline: box(0, 0, 90, 60) }, beds) == [("0.0", 18), ("90.0", 18)]
  expect ranking(Site { outline: box(0, 0, 60, 90) }, beds) == [("90.0", 18), ("0.0", 18)]
}

test "a slanted site is filled exactly, whichever way its corners go round" {
  var outline = points([(0, 0), (80, 60), (56, 92), (-24, 32)])
  if each(false, true) { outline.reverse() }
  expect ranking(Site { outline, setback: 5 }, beds) == [("36.9", 9), ("-53.1", 9)]
}

test "a slanted unit's corners go round from the one that's nearest and on the right" {
  site = Site { outline: points([(0, 0), (80, 60), (56, 92), (-24, 32)]), setback: 5 }
  [along, across] = plan(site, beds) else panic("there are two layouts")
  expect along.row_count() == 3 and across.row_count() == 9
  expect along.units()[0].corners.map(corner => (corner.x, corner.y))
    == [(1.0, 7.0), (25.0, 25.0), (19.0, 33.0), (-5.0, 15.0)]
  expect across.units()[0].corners.map(corner => (corner.x, corner.y))
    == [(-17.0, 31.0), (1.0, 7.0), (9.0, 13.0), (-9.0, 37.0)]
}

test "every row of a parallelogram is filled, if its stalls fit exactly" {
  site = Site { outline: points([(0, 0), (3100, 0), (4100, 3000), (1000, 3000)]) }
  stalls = Rules { length: 300, depth: 300, row_gap: 200 }
  expect ranking(site, stalls).has(("0.0", 60))
}

test "units fit exactly between slanted sides with a setback too" {
  // Along a row, each setback takes 6.5, and the slant takes 5.
  site = Site { outline: points([(0, 0), (118, 0), (168, 120), (50, 120)]), setback: 6 }
  expect ranking(site, Rules { length: 10, depth: 12, row_gap: 1 }).has(("0.0", 80))
}

test "rows slide to fit exactly between two obstacles" {
  obstacles = [
    Obstacle { corners: box(0, 0, 90, 6), clearance: 1 },
    Obstacle { corners: box(0, 19, 90, 25), clearance: 2 },
  ]

  layouts = plan(Site { outline: box(0, 0, 90, 25), obstacles }, beds, Search { slides: 1 })
  expect layouts.map(layout => (layout.offset(), layout.unit_count)) == [(7.0, 3)]
}

test "rows slide to rest under a ledge, even if no other side lines up with them" {
  wedge = Obstacle { corners: points([(0, 0), (30, 0), (15, 3)]) }
  site = Site {
    outline: box(0, 0, 30, 30),
    obstacles: [wedge, Obstacle { corners: box(0, 14, 30, 22) }],
  }

  layouts = plan(site, Rules { ..beds, row_gap: 2 }, Search { slides: 1 })
  expect layouts.map(layout => (layout.offset(), layout.unit_count)) == [(4.0, 1)]
}

test "every bay is filled, however many fences cross the rows" {
  bays = each(2, 5, 40, 300)
  fences = List.filled_by(bays - 1, at => {
    Obstacle { corners: points([(35 * (at + 1), 0), (35 * (at + 1), 20)]) }
  })

  site = Site { outline: box(0, 0, 35 * bays, 20), obstacles: fences }
  expect ranking(site, beds) == [("0.0", 2 * bays)]
}

test "every row is filled, however many there are" {
  expect ranking(Site { outline: box(0, 0, 30, 50_000) }, beds, Search { slides: 1 })
    == [("0.0", 5000), ("90.0", 4998)]
}

test "more slides find a fit that no side lines up with" {
  posts = [0, 30].flat_map(x => points([(x + 15, 5), (x + 15, 15)]))
  site = Site { outline: box(0, 0, 60, 20), obstacles: posts.map(at => Obstacle { corners: [at] }) }
  expect ranking(site, beds, Search { slides: 1 }) == [("0.0", 2)]
  expect ranking(site, Rules { ..beds, min_run: 2 }, Search { slides: 1 }).is_empty()
  expect ranking(site, Rules { ..beds, min_run: 2 }, Search { slides: 2 }) == [("0.0", 2)]
}

test "of the offsets that tie, the smallest wins" {
  layouts = plan(Site { outline: box(0, 0, 30, 17) }, beds)
  expect layouts.map(layout => (layout.offset(), layout.unit_count)) == [(0.0, 1)]
}

test "unless it's told otherwise, a search slides in 32 steps" {
  // The only room is between two posts, where a row has to slide by this many 32nds.
  steps = each(1, 13, 31)
  posts = points([(5, steps), (5, steps + 32)]).map(at => Obstacle { corners: [at] })
  site = Site { outline: box(0, 0, 10, 64), obstacles: posts }
  layouts = plan(site, Rules { length: 10, depth: 32 })
  expect layouts.map(layout => (layout.offset(), layout.unit_count)) == [(F64(steps), 1)]
}

test "the defaults are those in the README" {
  expect Search {} == Search { keep: 5, slides: 32, longest_sides: none }
  expect beds == Rules { length: 30, depth: 10, gap: 0, row_gap: 0, min_run: 1, aisles: none }
  expect beds.max_units is none
  expect Site { outline: [] } == Site { outline: [], setback: 0, obstacles: [] }
  expect Obstacle { corners: [] } == Obstacle { corners: [], clearance: 0 }
}

test "aisles can change which direction wins" {
  rules = Rules { ..beds, aisles: Aisles { max_run: 1, width: 5 } }
  expect ranking(Site { outline: box(0, 0, 100, 60) }, rules) == [("0.0", 18), ("90.0", 10)]
}

test "only the longest sides are used if that's asked for" {
  site = Site { outline: points([(0, 0), (400, 0), (0, 300)]) }
  expect plan(site, beds).size == 4
  expect ranking(site, beds, Search { longest_sides: 1 }).map(found => found.0).sorted()
    == ["-36.9", "53.1"]
}

test "every direction gets a layout, as far as there's room to keep them" {
  site = Site { outline: points([(0, 0), (400, 0), (470, 210), (250, 380), (-40, 260)]) }
  all = ranking(site, beds, Search { keep: 99 })
  expect all.map(found => found.0).sorted()
    == ["-18.4", "-37.7", "-67.5", "-81.3", "0.0", "22.5", "52.3", "71.6", "8.7", "90.0"]
  expect ranking(site, beds) == all.first_items(5)

  keep = each(1..=11)
  expect ranking(site, beds, Search { keep }) == all.first_items(keep)
}

test "sides that are only nearly parallel keep their own directions, which can fill the list" {
  site = Site { outline: points([(0, 0), (34_404, 20_672), (18_947, 46_397), (-15_457, 25_724)]) }
  rules = Rules { length: 3000, depth: 2500, row_gap: 3000 }
  expect ranking(site, rules).map(found => found.0).sorted()
    == ["-59.0", "-59.0", "-59.0", "31.0", "31.0"]
  expect plan(site, rules, Search { keep: 8 }).size == 8
}

test "a site with no room has no layouts" {
  expect plan(Site { outline: box(0, 0, 29, 29) }, beds).is_empty()
  expect plan(Site { outline: points([(0, 0), (50, 50), (100, 100)]) }, beds).is_empty()
  expect plan(Site { outline: points([(5, 5), (5, 5), (5, 5)]) }, beds).is_empty()
}

test "bad input is refused" {
  site = Site { outline: box(0, 0, 100, 60) }
  expect plan(Site { outline: [] }, beds) fails :too_few_corners(:outline)
  expect plan(site, Rules { length: 0, depth: 1 }) fails :out_of_range(_)
  expect plan(site, beds, Search { keep: 0 }) fails :out_of_range(_)
  expect plan(site, beds, Search { slides: 0 }) fails :out_of_range(_)
  expect plan(site, beds, Search { longest_sides: 0 }) fails :out_of_range(_)
}
