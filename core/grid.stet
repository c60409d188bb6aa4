// Lays evenly spaced rows over the site in one direction, at any offset.

import ./edges { Strip }
import ./frame { Frame }
import ./runs { Run, RunRules, fill_row }
import ./site { Rules, Site }
import ./spans { Border, borders_of, free_spans }

pub data Row { strip: Strip, runs: List<Run> }

// The site and its rules, as they look in one frame.
pub type Grid {
  pub readonly frame: Frame,
  pub readonly run_rules: RunRules,
  depth: Int,
  // The distance from the bottom of one row to the bottom of the next.
  pitch: Int,
  // No row can lie outside these heights, given the setback.
  extent: Strip,
  borders: List<Border>,
  // For each row, the borders that can come near it at some offset.
  nearby: List<List<Border>>,
}

pub fn Grid.new(site: Site, rules: Rules, frame: Frame) -> Grid {
  borders = borders_in(frame, site)
  extent = extent_in(frame, site)
  depth = frame.scaled(rules.depth)
  pitch = frame.scaled(rules.depth + rules.row_gap)
  nearby = borders_by_row(borders, extent, depth, pitch)
  Grid { frame, run_rules: run_rules_in(frame, rules), depth, pitch, extent, borders, nearby }
}

// The rows that hold any units, when the lowest is slid up by `offset`.
pub fn Grid.rows_at(self, offset: Int) -> List<Row> {
  require 0 <= offset < @pitch

  var rows = List<Row>()
  for index, borders in @nearby {
    bottom = @extent.bottom + index * @pitch + offset
    strip = Strip { bottom, top: bottom + @depth }
    runs = fill_row(free_spans(borders, strip), @run_rules)
    if not runs.is_empty() { rows.push(Row { strip, runs }) }
  }

  rows
}

// The offsets to try, from the smallest up. Even steps would almost always miss an exact fit, so
// these also rest a row against the top of the site and against each side that's level with it.
pub fn Grid.offsets(self, slides: Int) -> List<Int> {
  var offsets = List.filled_by(slides, slide => Int(i128(@pitch) * slide / slides))
  offsets.push(@offset_for(@extent.top - @depth))
  for border in @borders {
    edge = border.edge
    if edge.from.v == edge.to.v and edge.from.u != edge.to.u {
      offsets.push(@offset_for(edge.highest()))
      offsets.push(@offset_for(edge.lowest() - @depth))
    }
  }

  offsets.sort()
  offsets.dedup()
  offsets
}

// The offset that puts the bottom of some row at this height.
fn Grid.offset_for(self, bottom: Int) -> Int { (bottom - @extent.bottom).floor_mod(@pitch) }

fn borders_in(frame: Frame, site: Site) -> List<Border> {
  outline = site.outline.map(corner => frame.spot(corner))
  var borders = borders_of(outline, frame.scaled(site.setback), 0)
  for index, obstacle in site.obstacles {
    corners = obstacle.corners.map(corner => frame.spot(corner))
    borders.append(borders_of(corners, frame.scaled(obstacle.clearance), index + 1))
  }

  borders
}

fn extent_in(frame: Frame, site: Site) -> Strip {
  heights = site.outline.map(corner => frame.spot(corner).v)
  lowest = heights.min() else panic("an outline has corners")
  highest = heights.max() else panic("an outline has corners")
  setback = frame.scaled(site.setback)
  Strip { bottom: lowest + setback, top: highest - setback }
}

fn run_rules_in(frame: Frame, rules: Rules) -> RunRules {
  RunRules {
    length: frame.scaled(rules.length),
    gap: frame.scaled(rules.gap),
    // Units keep their gap across any break, even with no aisles or with narrower ones.
    aisle: frame.scaled(max(rules.gap, rules.aisles?.width else 0)),
    min_run: rules.min_run,
    max_run: rules.aisles?.max_run else Int.max_value(),
  }
}

// Sorting the borders into rows once saves each row from looking at all of them at every offset.
fn borders_by_row(borders: [Border], extent: Strip, depth: Int, pitch: Int) -> List<List<Border>> {
  row_count = max(0, (extent.top - extent.bottom - depth).floor_div(pitch) + 1)
  var nearby = List.filled(row_count, List<Border>())
  for border in borders {
    first = (border.edge.lowest() - extent.bottom - depth).floor_div(pitch)
    end = (border.edge.highest() - extent.bottom).ceil_div(pitch)
    for row in max(first, 0)..min(end, row_count) { nearby[row].push(border) }
  }

  nearby
}
