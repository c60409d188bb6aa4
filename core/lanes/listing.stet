// Lists a layout's lanes, and says whether it's passed over because one of them is blocked.
// placement.stet says where lanes may lie, and blocks.stet packs the runs between them.

part of layout

// A lane reaches from the outer edge of the first row to that of the last.
pub data Lane {
  // These are in the same order as a unit's.
  corners: [Position; 4],
  // Whether an obstacle enters the lane's strip anywhere, even between the rows or beyond them.
  is_blocked: Bool,
}

// The lanes that have a unit before them and a unit after them, and the one on the caller's line,
// in order along the rows.
pub fn Layout.lanes(self) -> List<Lane> {
  claim every site: Site, rules: Rules {
    if @has_lanes_for(site, rules) { @lists_lanes(site, result) }
  } by {
    lanes_are_true(self, site, rules, result)
  }

  claim every site: Site, rules: Rules {
    if @has_lanes_for(site, rules) and not @is_passed_over_spec() {
      are_clear_if_asked(result, rules)
    }
  }

  lane_rules = @lane_rules else return []
  blocks = lane_rules.blocks_at(@shift)
  indexes = @lane_indexes(lane_rules)
  lanes = indexes.map(index => {
    span = blocks.lane(index, @run_rules)
    strip = Strip { bottom: @rows[0].strip.bottom, top: @rows[@rows.size - 1].strip.top }
    Lane { corners: @corners(strip, span.start, span.end), is_blocked: lane_rules.is_blocked(span) }
  })

  prove @shows(lane_rules, indexes, lanes)
  lanes
}

// Whether the caller asked for clear lanes, and the layout lists one that's blocked.
pub fn is_passed_over(layout: Layout) -> Bool {
  claim result == layout.is_passed_over_spec()

  lane_rules = layout.lane_rules else return false
  if not lane_rules.only_clear { return false }
  blocks = lane_rules.blocks_at(layout.shift)
  indexes = layout.lane_indexes(lane_rules)
  indexes.any(index => lane_rules.is_blocked(blocks.lane(index, layout.run_rules)))
}

fn Layout.lane_indexes(self, lane_rules: LaneRules) -> List<Int> {
  proved require @lane_rules == lane_rules
  claim @are_listed(lane_rules, result)

  blocks = lane_rules.blocks_at(@shift)
  firsts = @rows.map(row => first_block(row.runs, blocks, @run_rules))
  lasts = @rows.map(row => last_block(row.runs, blocks, @run_rules))
  first = firsts.min() else return []
  last = lasts.max() else return []
  proof spans_the_rows(self, blocks, firsts, lasts, first, last)
  between = numbers_after(first, last)
  if not lane_rules.has_line() or first < 0 <= last { return between }
  if last < 0 { between + [0] } else { [0] + between }
}

// From just after `first`, up to and including `last`.
fn numbers_after(first: Int, last: Int) -> List<Int> {
  claim result.strictly_sorted((a, b) => a < b)
  claim every index: Int { result.has(index) == (first < index <= last) }

  List.filled_by(last - first, at => first + 1 + at)
}

fn first_block(runs: [Run], blocks: Blocks, rules: RunRules) -> Int {
  proved require not runs.is_empty() and rules.allows(runs) and keeps_to_blocks(runs, blocks, rules)
  claim every index: Int {
    (result < index) == has_run_before(runs, index, blocks, rules)
  } by {
    prove every at in 1..runs.size {
      if blocks.is_before(runs[at], index, rules) { blocks.is_before(runs[0], index, rules) }
    } by {
      runs_are_apart(rules, runs, 0, at)
    }

    sides_follow_blocks(blocks, runs[0], result, index, rules)
  }

  blocks.index_at(runs[0].start, rules)
}

fn last_block(runs: [Run], blocks: Blocks, rules: RunRules) -> Int {
  proved require not runs.is_empty() and rules.allows(runs) and keeps_to_blocks(runs, blocks, rules)
  claim every index: Int {
    (index <= result) == has_run_after(runs, index, blocks, rules)
  } by {
    last = runs.size - 1
    prove every at in 0..last {
      if blocks.is_after(runs[at], index, rules) { blocks.is_after(runs[last], index, rules) }
    } by {
      runs_are_apart(rules, runs, at, last)
    }

    sides_follow_blocks(blocks, runs[last], result, index, rules)
  }

  blocks.index_at(runs[runs.size - 1].start, rules)
}

// The layout has lanes just if the rules ask for them, and they have the asked width and spacing.
pub spec fn Layout.has_lanes_for(self, site: Site, rules: Rules) -> Bool {
  has_lanes_for(@lane_rules, site, rules, @frame, @run_rules)
}

pub spec fn Layout.has_allowed_shift(self) -> Bool {
  if @lane_rules is some(lane_rules) { lane_rules.tries(@shift, @run_rules) }
}

// The rows are square to the line, and lane 0, which is listed, ends half of its width past it.
pub spec fn Layout.is_centered_on(self, line: Line) -> Bool {
  lane_rules = @lane_rules else return false
  end = lane_rules.blocks_at(@shift).lane_end(0, @run_rules)
  @frame.is_square_to(line)
    and @lists_lane(lane_rules, 0)
    and 2 * end.numerator() == (2 * @frame.u(line.from) + @run_rules.aisle) * end.parts
}

// Each unit's plot is wholly before or wholly after every lane, whether that's listed or not.
pub spec fn Layout.leaves_lanes_empty(self, units: [Unit]) -> Bool {
  blocks = @lane_rules?.blocks_at(@shift) else return true
  every unit in units {
    @plot_of(unit) is some(plot) and every index: Int {
      plot.right.is_at_most(blocks.lane_start(index, @run_rules))
        or blocks.lane_end(index, @run_rules).is_at_most(plot.left)
    }
  }
}

// These are the lanes to list, in order, and each is called blocked just if an obstacle enters it.
pub spec fn Layout.lists_lanes(self, site: Site, lanes: [Lane]) -> Bool {
  lane_rules = @lane_rules else return lanes.is_empty()
  blocks = lane_rules.blocks_at(@shift)
  any indexes: [Int] {
    @are_listed(lane_rules, indexes) and lanes.size == indexes.size and every at, index in indexes {
      (start, end) = (blocks.lane_start(index, @run_rules), blocks.lane_end(index, @run_rules))
      @outlines(lanes[at].corners, start, end, @reach())
        and lanes[at].is_blocked == @frame.is_obstructed(site, start, end)
    }
  }
}

pub spec fn are_clear_if_asked(lanes: [Lane], rules: Rules) -> Bool {
  if rules.aisles?.lanes is some(asked) and asked.only_clear {
    every lane in lanes { not lane.is_blocked }
  }
}

// What `is_passed_over` has to say: the caller asked for clear lanes, and a listed one is blocked.
pub spec fn Layout.is_passed_over_spec(self) -> Bool {
  opaque

  lane_rules = @lane_rules else return false
  lane_rules.only_clear and any index: Int {
    @lists_lane(lane_rules, index) and @is_shaded(lane_rules, index)
  }
}

spec fn Layout.is_shaded(self, lane_rules: LaneRules, index: Int) -> Bool {
  blocks = lane_rules.blocks_at(@shift)
  lane_rules.is_shaded(blocks.lane_start(index, @run_rules), blocks.lane_end(index, @run_rules))
}

spec fn Layout.are_listed(self, lane_rules: LaneRules, indexes: [Int]) -> Bool {
  indexes.strictly_sorted((a, b) => a < b)
    and every index: Int { indexes.has(index) == @lists_lane(lane_rules, index) }
}

spec fn Layout.lists_lane(self, lane_rules: LaneRules, index: Int) -> Bool {
  blocks = lane_rules.blocks_at(@shift)
  (@has_run_before(index, blocks) and @has_run_after(index, blocks))
    or (index == 0 and lane_rules.has_line() and not @rows.is_empty())
}

spec fn Layout.has_run_before(self, index: Int, blocks: Blocks) -> Bool {
  any row in @rows { has_run_before(row.runs, index, blocks, @run_rules) }
}

spec fn Layout.has_run_after(self, index: Int, blocks: Blocks) -> Bool {
  any row in @rows { has_run_after(row.runs, index, blocks, @run_rules) }
}

spec fn has_run_before(runs: [Run], index: Int, blocks: Blocks, rules: RunRules) -> Bool {
  opaque

  any run in runs { blocks.is_before(run, index, rules) }
}

spec fn has_run_after(runs: [Run], index: Int, blocks: Blocks, rules: RunRules) -> Bool {
  opaque

  any run in runs { blocks.is_after(run, index, rules) }
}

// From the outer edge of the first row to that of the last.
spec fn Layout.reach(self) -> Strip {
  Strip { bottom: @rows.first()?.strip.bottom else 0, top: @rows.last()?.strip.top else 0 }
}

// The rest takes what's known of a layout's blocks to the lanes and the units that it lists.

proof fn units_miss_lanes(layout: Layout, units: [Unit]) {
  require every unit in units { layout.places(unit) }
  claim layout.leaves_lanes_empty(units)

  if layout.lane_rules?.blocks_at(layout.shift) is some(blocks) {
    prove every unit in units {
      every index: Int { layout.misses_lane(unit, blocks, index) }
    } by {
      unit_misses_lane(layout, unit, blocks, index)
    }
  }
}

spec fn Layout.misses_lane(self, unit: Unit, blocks: Blocks, index: Int) -> Bool {
  plot = @plot_of(unit) else return false
  plot.right.is_at_most(blocks.lane_start(index, @run_rules))
    or blocks.lane_end(index, @run_rules).is_at_most(plot.left)
}

proof fn unit_misses_lane(layout: Layout, unit: Unit, blocks: Blocks, index: Int) {
  spec rules = layout.run_rules

  require layout.lane_rules?.blocks_at(layout.shift) == blocks and layout.plot_of(unit) is not none

  claim layout.misses_lane(unit, blocks, index)

  run = layout.rows[unit.row - 1].runs[unit.run - 1]
  prove every block: Int {
    if blocks.holds(block, run, rules) {
      blocks.is_before(run, index, rules) or blocks.is_after(run, index, rules)
    }
  } by {
    lanes_are_in_order(blocks, block + 1, index, rules)
    lanes_are_in_order(blocks, index, block, rules)
  }
}

// These are the lanes with these numbers, and each is called blocked just if it's in a shadow.
spec fn Layout.shows(self, lane_rules: LaneRules, indexes: [Int], lanes: [Lane]) -> Bool {
  blocks = lane_rules.blocks_at(@shift)
  @are_listed(lane_rules, indexes) and lanes.size == indexes.size and every at, index in indexes {
    (start, end) = (blocks.lane_start(index, @run_rules), blocks.lane_end(index, @run_rules))
    @outlines(lanes[at].corners, start, end, @reach())
      and lanes[at].is_blocked == @is_shaded(lane_rules, index)
  }
}

proof fn lanes_are_true(layout: Layout, site: Site, rules: Rules, lanes: [Lane]) {
  require layout.has_lanes_for(site, rules)
  require if layout.lane_rules is some(lane_rules) {
    any indexes: [Int] { layout.shows(lane_rules, indexes, lanes) }
  } else {
    lanes.is_empty()
  }

  claim layout.lists_lanes(site, lanes)

  if layout.lane_rules is some(lane_rules) and rules.aisles?.lanes is some(asked) {
    (frame, run_rules, blocks) =
      (layout.frame, layout.run_rules, lane_rules.blocks_at(layout.shift))
    prove every index: Int {
      (start, end) = (blocks.lane_start(index, run_rules), blocks.lane_end(index, run_rules))
      layout.is_shaded(lane_rules, index) == frame.is_obstructed(site, start, end)
    } by {
      (start, end) = (blocks.lane_start(index, run_rules), blocks.lane_end(index, run_rules))
      shade_means_obstacle(lane_rules, site, asked, frame, run_rules, start, end)
    }
  }
}

// The first and the last block that any row uses decide which lanes have runs before and after
// them.
proof fn spans_the_rows(
  layout: Layout,
  blocks: Blocks,
  firsts: [Int],
  lasts: [Int],
  first: Int,
  last: Int,
) {
  spec rules = layout.run_rules

  require firsts.size == layout.rows.size and lasts.size == layout.rows.size
  require every at, row in layout.rows {
    every index: Int {
      (firsts[at] < index) == has_run_before(row.runs, index, blocks, rules)
    }
  }

  require every at, row in layout.rows {
    every index: Int {
      (index <= lasts[at]) == has_run_after(row.runs, index, blocks, rules)
    }
  }

  require firsts.has(first) and every block in firsts { first <= block }
  require lasts.has(last) and every block in lasts { block <= last }

  claim every index: Int { layout.has_run_before(index, blocks) == (first < index) }

  claim every index: Int { layout.has_run_after(index, blocks) == (index <= last) }
}
