// Lays evenly spaced rows over the site in one direction, at any offset.

part lemmas/passages, lemmas/rings

import ./aisles { fill_around_obstacles, has_aisles_in, holds_aisle }
import ./edges { Edge, Side, Strip, clear_when_distant, part_is_clear }
import ./frame { Frame }
import ./lanes/blocks { Blocks, keeps_to_blocks }
import ./lanes/placement { LaneRules }
import ./marks { Fraction, middle_is_apart }
import ./packer { Packer }
import ./runs { Run, RunRules, Span }
import ./site { Obstacle, Point, Rules, Site }
import ./spans {
  Border, bays_in, borders_of, free_spans, is_open_ground, is_unobstructed, winding_of,
}
import ./winding { Place, is_closed, lies_outside, middle_of, winding, winds_alike }

// A row's free ground, before any runs are placed on it. It has no bays if no obstacle can be in an
// aisle's way.
pub data Clearing { strip: Strip, spans: List<Span>, bays: List<Span>? }

pub data Row { strip: Strip, runs: List<Run> }

// The site and its rules, as they look in one frame.
pub type Grid {
  pub readonly frame: Frame,
  pub readonly run_rules: RunRules,
  // Without aisles, runs only keep the gap between them, and an obstacle may stand in that.
  has_aisles: Bool,
  pub readonly lane_rules: LaneRules?,
  pub readonly depth: Int,
  // The distance from the bottom of one row to the bottom of the next.
  pub readonly pitch: Int,
  // No row can lie outside these heights, given the setback.
  extent: Strip,
  borders: List<Border>,
  // For each row, the borders that can come near it at some offset.
  nearby: List<List<Border>>,
}
  // So a run covers a whole square, even if it starts at a fraction.
  claim @run_rules.length >= 2
  claim 0 < @depth <= @pitch and sorts_into_rows(@borders, @nearby, @extent.bottom, @depth, @pitch)

pub fn Grid.new(site: Site, rules: Rules, frame: Frame) -> Grid {
  require rules.depth > 0 and rules.row_gap >= 0 and (rules.aisles?.width else 1) > 0
  claim result.frame == frame and result.is_for(site, rules)

  borders = borders_in(frame, site)
  extent = extent_in(frame, site)
  depth = frame.scaled(rules.depth)
  pitch = frame.scaled(rules.depth + rules.row_gap)
  nearby = borders_by_row(borders, extent, depth, pitch)
  (run_rules, has_aisles) = (run_rules_in(frame, rules), rules.aisles is not none)
  lane_rules = rules.aisles?.lanes.map(lanes => LaneRules.new(site, lanes, frame, run_rules))
  Grid { frame, run_rules, has_aisles, lane_rules, depth, pitch, extent, borders, nearby }
}

// Every row's clearing at this offset, for all the shifts to share. With no lanes it returns none,
// since it's faster to fill each row as soon as it's measured.
pub fn Grid.clearings_at(self, offset: Int) -> List<Clearing>? {
  require 0 <= offset < @pitch
  claim @has_measured(result, offset)

  if @lane_rules is none { return none }
  List.filled_by(@nearby.size, index => @clearing_at(index, offset))
}

// This and the other steps for one row are inline, since calls would slow a simple row by a tenth.
inline fn Grid.clearing_at(self, index: Int, offset: Int) -> Clearing {
  proved require 0 <= index < @nearby.size and 0 <= offset < @pitch
  claim result.strip.bottom == @extent.bottom + index * @pitch + offset and @is_true_to(result)

  borders = @nearby[index]
  bottom = @extent.bottom + index * @pitch + offset
  prove every ring: Int, u: Int {
    winding_of(borders, ring, middle_of(u, bottom))
      == winding_of(@borders, ring, middle_of(u, bottom))
  } by {
    distant_borders_add_nothing(
      @borders,
      @extent.bottom + index * @pitch,
      @extent.bottom + index * @pitch + @pitch + @depth,
      ring,
      u,
      bottom,
    )
  }

  @clearing_in(Strip { bottom, top: bottom + @depth }, borders)
}

inline fn Grid.clearing_in(self, strip: Strip, nearby: [Border]) -> Clearing {
  proved require strip.top == strip.bottom + @depth
  proved require every border in @borders {
    nearby.has(border) or is_outside(border.edge, strip.bottom, strip.top)
  }

  proved require every ring: Int, u: Int {
    winding_of(nearby, ring, middle_of(u, strip.bottom))
      == winding_of(@borders, ring, middle_of(u, strip.bottom))
  }

  claim result.strip == strip and @is_true_to(result)

  spans = free_spans(nearby, strip)
  proof distant_borders_block_nothing(self, nearby, strip)

  // An obstacle can only be in an aisle's way if it's between two spans.
  if not @has_aisles or spans.size < 2 or not nearby.any(border => border.is_obstacle()) {
    return Clearing { strip, spans, bays: none }
  }

  Clearing { strip, spans, bays: bays_in(nearby, strip) }
}

// The rows that hold any units, when the lowest is slid up by `offset` and the lanes have this
// shift.
pub fn Grid.rows_at(self, offset: Int, shift: i128, clearings: List<Clearing>?) -> List<Row> {
  proved require @has_measured(clearings, offset)
  claim every row in result { not row.runs.is_empty() and @allows(row) }
  claim every row in result {
    keeps_to_blocks(row.runs, @lane_rules?.blocks_at(shift), @run_rules)
  }

  claim every row in result { @offset_of(row.strip.bottom) == offset }
  claim every i in 1..result.size {
    result[i - 1].strip.bottom + @pitch <= result[i].strip.bottom
  }

  blocks = @lane_rules?.blocks_at(shift)
  var rows = List<Row>()
  for index in 0..@nearby.size {
    invariant if rows.last() is some(last) {
      last.strip.bottom + @pitch <= @extent.bottom + index * @pitch + offset
    }

    row = if clearings is some(measured) {
      @row_in(measured[index], blocks)
    } else {
      @row_in(@clearing_at(index, offset), blocks)
    }

    if not row.runs.is_empty() { rows.push(row) }
  }

  rows
}

inline fn Grid.row_in(self, clearing: Clearing, blocks: Blocks?) -> Row {
  proved require @is_true_to(clearing)
  claim result.strip == clearing.strip and @allows(result)
  claim keeps_to_blocks(result.runs, blocks, @run_rules)

  packer = Packer { rules: @run_rules, blocks }
  runs = if clearing.bays is some(bays) {
    fill_around_obstacles(clearing.spans, bays, packer)
  } else {
    packer.pack(clearing.spans)
  }

  proof runs_keep_clear(self, clearing, runs)
  Row { strip: clearing.strip, runs }
}

// The offsets to try, from the smallest up. Even steps would almost always miss an exact fit, so
// these also rest a row against the top of the site and against each side that's level with it.
pub fn Grid.offsets(self, slides: Int) -> List<Int> {
  claim result.strictly_sorted((a, b) => a < b)
  claim every step in 0..slides { result.has(@pitch * step / slides) }
  claim @can_rest_at(@extent.top - @depth, result)
  claim every border in @borders { @can_rest_against(border.edge.side(), result) }

  var offsets = List.filled_by(slides, step => Int(i128(@pitch) * step / slides))
  offsets.push(@offset_for(@extent.top - @depth))
  for at, border in @borders {
    // The prover can find this by itself, but only by a long search.
    invariant (every step in 0..slides { offsets.has(@pitch * step / slides) })
      and @can_rest_at(@extent.top - @depth, offsets)
      and every done in @borders[..at] { @can_rest_against(done.edge.side(), offsets) }

    edge = border.edge
    if edge.from.v == edge.to.v and edge.from.u != edge.to.u {
      offsets.push(@offset_for(edge.highest()))
      offsets.push(@offset_for(edge.lowest() - @depth))
    }
  }

  spec unsorted = offsets
  offsets.sort()
  offsets.dedup()
  prove every offset: Int { offsets.has(offset) == unsorted.has(offset) }
  offsets
}

// The shifts to try, from the smallest up. With no lanes there's just one, which changes nothing.
pub fn Grid.shifts(self) -> List<i128> {
  claim result.strictly_sorted((a, b) => a < b)
  claim every shift: i128 {
    result.has(shift) == (@lane_rules?.tries(shift, @run_rules) else (shift == 0))
  }

  @lane_rules?.shifts(@run_rules) else [0]
}

// The offset that puts the bottom of some row at this height.
fn Grid.offset_for(self, bottom: Int) -> Int { (bottom - @extent.bottom).floor_mod(@pitch) }

fn borders_in(frame: Frame, site: Site) -> List<Border> {
  claim has_ring(result, 0, frame.sides(site.outline, site.setback))
  claim every index, obstacle in site.obstacles {
    has_ring(result, index + 1, frame.sides(obstacle.corners, obstacle.clearance))
  }

  outline = site.outline.map(corner => frame.spot(corner))
  var borders = borders_of(outline, frame.scaled(site.setback), 0)
  proof adds_ring([], borders, 0, frame.sides(site.outline, site.setback))
  for index, obstacle in site.obstacles {
    invariant every border in borders { border.ring <= index }
    invariant has_ring(borders, 0, frame.sides(site.outline, site.setback))
    invariant every at in 0..index {
      has_ring(
        borders,
        at + 1,
        frame.sides(site.obstacles[at].corners, site.obstacles[at].clearance),
      )
    }

    corners = obstacle.corners.map(corner => frame.spot(corner))
    ring = borders_of(corners, frame.scaled(obstacle.clearance), index + 1)
    proof adds_ring(borders, ring, index + 1, frame.sides(obstacle.corners, obstacle.clearance))
    borders.append(ring)
  }

  borders
}

fn extent_in(frame: Frame, site: Site) -> Strip {
  claim is_extent(result, frame, site)

  heights = site.outline.map(corner => frame.spot(corner).v)
  lowest = heights.min() else panic("an outline has corners")
  highest = heights.max() else panic("an outline has corners")
  setback = frame.scaled(site.setback)
  Strip { bottom: lowest + setback, top: highest - setback }
}

fn run_rules_in(frame: Frame, rules: Rules) -> RunRules {
  RunRules {
    length: frame.scaled(rules.length),
    gap: frame.scaled(rules.gap),
    // Units keep their gap across any break, even with no aisles or with narrower ones.
    aisle: frame.scaled(max(rules.gap, rules.aisles?.width else 0)),
    min_run: rules.min_run,
    max_run: rules.aisles?.max_run else Int.max_value(),
  }
}

// Sorting the borders into rows once saves each row from looking at all of them at every offset.
fn borders_by_row(borders: [Border], extent: Strip, depth: Int, pitch: Int) -> List<List<Border>> {
  require pitch > 0
  claim sorts_into_rows(borders, result, extent.bottom, depth, pitch)

  row_count = max(0, (extent.top - extent.bottom - depth).floor_div(pitch) + 1)
  var nearby = List.filled(row_count, List<Border>())
  for at, border in borders {
    invariant nearby.size == row_count
    invariant sorts_into_rows(borders[..at], nearby, extent.bottom, depth, pitch)

    first = (border.edge.lowest() - extent.bottom - depth).floor_div(pitch)
    end = (border.edge.highest() - extent.bottom).ceil_div(pitch)
    for row in max(first, 0)..min(end, row_count) { nearby[row].push(border) }
  }

  nearby
}

// The offset is in range, and any clearings are those of the rows at that offset.
pub spec fn Grid.has_measured(self, clearings: List<Clearing>?, offset: Int) -> Bool {
  0 <= offset < @pitch
    and if clearings is some(measured) {
      measured.size == @nearby.size and every index, clearing in measured {
        clearing.strip.bottom == @extent.bottom + index * @pitch + offset and @is_true_to(clearing)
      }
    }
}

// The clearing has the grid's depth, its spans are free, and no obstacle is in its bays.
spec fn Grid.is_true_to(self, clearing: Clearing) -> Bool {
  strip = clearing.strip
  strip.top == strip.bottom + @depth
    and (every span in clearing.spans { is_free(span, @borders, strip) })
    and if clearing.bays is some(bays) {
      every bay in bays { is_unobstructed(bay, @borders, strip) }
    } else {
      not @has_aisles
        or clearing.spans.size < 2
        or every bay: Span { is_unobstructed(bay, @borders, strip) }
    }
}

spec fn is_free(span: Span, borders: [Border], strip: Strip) -> Bool {
  (every border in borders {
    border.edge.side().is_clear_of(span.start.exact(), span.end.exact(), strip)
  })
    and every u in span.start.whole + 1..span.end.whole {
      is_open_ground(borders, middle_of(u, strip.bottom))
    }
}

// The row has the grid's depth, keeps its rules for runs, and is clear of all of its borders. Each
// run starts on open ground, and has its aisle clear.
pub spec fn Grid.allows(self, row: Row) -> Bool {
  row.strip.top == row.strip.bottom + @depth
    and @run_rules.allows(row.runs)
    and @clears_aisles(row.runs, @borders, row.strip)
    and (every run in row.runs {
      is_open_ground(@borders, middle_of(run.start.whole + 1, row.strip.bottom))
    })
    and every run in row.runs {
      every border in @borders {
        border.edge.side().is_clear_of(run.start.exact(), @run_rules.far_end(run), row.strip)
      }
    }
}

spec fn Grid.clears_aisles(self, runs: [Run], borders: [Border], strip: Strip) -> Bool {
  if @has_aisles {
    every i in 1..runs.size {
      any bay: Span {
        is_unobstructed(bay, borders, strip)
          and holds_aisle(bay, runs[i - 1], runs[i].start.exact(), @run_rules)
      }
    }
  }
}

pub spec fn Grid.is_for(self, site: Site, rules: Rules) -> Bool {
  rules.depth > 0
    and rules.row_gap >= 0
    and @depth == rules.depth * @frame.scale
    and @pitch == (rules.depth + rules.row_gap) * @frame.scale
    and follows(@run_rules, rules, @frame.scale)
    and (if rules.aisles is some(aisles) {
      @has_aisles
        and aisles.width > 0
        and @run_rules.aisle == max(aisles.width, rules.gap) * @frame.scale
    })
    and has_lanes_for(@lane_rules, site, rules, @frame, @run_rules)
    and is_extent(@extent, @frame, site)
    and has_ring(@borders, 0, @frame.sides(site.outline, site.setback))
    and every index, obstacle in site.obstacles {
      has_ring(@borders, index + 1, @frame.sides(obstacle.corners, obstacle.clearance))
    }
}

// There are lanes just if the rules ask for them, and they're as wide as an aisle or the gap.
pub spec fn has_lanes_for(
  lane_rules: LaneRules?,
  site: Site,
  rules: Rules,
  frame: Frame,
  run_rules: RunRules,
) -> Bool {
  aisles = rules.aisles else return lane_rules is none
  lanes = aisles.lanes else return lane_rules is none
  lane_rules is some(laid)
    and laid.is_for(site, lanes, frame, run_rules)
    and follows(run_rules, rules, frame.scale)
    and aisles.width > 0
    and run_rules.aisle == max(aisles.width, rules.gap) * frame.scale
}

// The strip is the setback in from the outline's lowest corner, and from its highest.
spec fn is_extent(strip: Strip, frame: Frame, site: Site) -> Bool {
  setback = site.setback * frame.scale
  (bottom, top) = (strip.bottom - setback, strip.top + setback)
  (every corner in site.outline { bottom <= frame.v(corner) <= top })
    and (any corner in site.outline { frame.v(corner) == bottom })
    and any corner in site.outline { frame.v(corner) == top }
}

// How far a row whose bottom is at this height has slid, from a whole number of rows up the site.
pub spec fn Grid.offset_of(self, bottom: Int) -> Int { (bottom - @extent.bottom).floor_mod(@pitch) }

spec fn Grid.can_rest_at(self, bottom: Int, offsets: [Int]) -> Bool {
  offsets.has(@offset_of(bottom))
}

// If the side is level, one offset puts a row just its clearance above it, and one just below.
spec fn Grid.can_rest_against(self, side: Side, offsets: [Int]) -> Bool {
  if side.from_v == side.to_v and side.from_u != side.to_u {
    @can_rest_at(side.from_v + side.clearance, offsets)
      and @can_rest_at(side.from_v - side.clearance - @depth, offsets)
  }
}

// A row that the grid allows is clear of the site's own sides, and lies wholly on the site.
pub proof fn fits_the_site(grid: Grid, row: Row, site: Site, rules: Rules) {
  require grid.is_for(site, rules) and grid.allows(row)
  claim every run in row.runs {
    grid.frame.has_room(site, run.start.exact(), grid.run_rules.far_end(run), row.strip)
  } by {
    fits_by_corner(grid, site, rules, run.start.exact(), grid.run_rules.far_end(run), row.strip)
  }
}

// Each two neighboring runs in the row have a clear aisle between them, if the rules ask for
// aisles.
pub spec fn Row.has_clear_aisles(
  self,
  frame: Frame,
  run_rules: RunRules,
  site: Site,
  rules: Rules,
) -> Bool {
  if rules.aisles is some(aisles) {
    every i in 1..@runs.size {
      (from, to) = (run_rules.far_end(@runs[i - 1]), @runs[i].start.exact())
      frame.has_aisle(site, from, to, max(aisles.width, rules.gap), @strip)
    }
  }
}

pub spec fn follows(run_rules: RunRules, rules: Rules, scale: Int) -> Bool {
  run_rules.length == rules.length * scale
    and run_rules.gap == rules.gap * scale
    and run_rules.min_run == rules.min_run
    and if rules.aisles is some(aisles) {
      run_rules.max_run == aisles.max_run and run_rules.aisle >= aisles.width * scale
    }
}

// The borders with this ring number are just these sides.
spec fn has_ring(borders: [Border], ring: Int, sides: [Side]) -> Bool {
  sides_of(borders, ring) == sides
}

spec fn sides_of(borders: [Border], ring: Int) -> [Side] {
  borders.filter(border => border.ring == ring).map(border => border.edge.side())
}

// Each row lists every border, apart from those that are outside all the heights that it can cover.
spec fn sorts_into_rows(
  borders: [Border],
  nearby: [List<Border>],
  bottom: Int,
  depth: Int,
  pitch: Int,
) -> Bool {
  every row in 0..nearby.size {
    nearby[row] == reaching(borders, bottom + row * pitch, bottom + row * pitch + pitch + depth)
  }
}

spec fn reaching(borders: [Border], bottom: Int, top: Int) -> [Border] {
  borders.filter(border => not is_outside(border.edge, bottom, top))
}

spec fn is_outside(edge: Edge, bottom: Int, top: Int) -> Bool {
  max(edge.from.v, edge.to.v) + edge.clearance <= bottom
    or top <= min(edge.from.v, edge.to.v) - edge.clearance
}
