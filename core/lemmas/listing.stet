// Takes what's known of a layout's blocks to the lanes and the units that it lists.

part of layout

proof fn units_miss_lanes(layout: Layout, units: [Unit]) {
  require every unit in units { layout.places(unit) }
  claim layout.leaves_lanes_empty(units)

  if layout.lane_rules?.blocks_at(layout.shift) is some(blocks) {
    prove every unit in units {
      every index: Int { layout.misses_lane(unit, blocks, index) }
    } by {
      unit_misses_lane(layout, unit, blocks, index)
    }
  }
}

spec fn Layout.misses_lane(self, unit: Unit, blocks: Blocks, index: Int) -> Bool {
  plot = @plot_of(unit) else return false
  plot.right.is_at_most(blocks.lane_start(index, @run_rules))
    or blocks.lane_end(index, @run_rules).is_at_most(plot.left)
}

proof fn unit_misses_lane(layout: Layout, unit: Unit, blocks: Blocks, index: Int) {
  spec rules = layout.run_rules

  require layout.lane_rules?.blocks_at(layout.shift) == blocks and layout.plot_of(unit) is not none

  claim layout.misses_lane(unit, blocks, index)

  run = layout.rows[unit.row - 1].runs[unit.run - 1]
  prove every block: Int {
    if blocks.holds(block, run, rules) {
      blocks.is_before(run, index, rules) or blocks.is_after(run, index, rules)
    }
  } by {
    lanes_are_in_order(blocks, block + 1, index, rules)
    lanes_are_in_order(blocks, index, block, rules)
  }
}

// These are the lanes with these numbers, and each is called blocked just if it's in a shadow.
spec fn Layout.shows(self, lane_rules: LaneRules, indexes: [Int], lanes: [Lane]) -> Bool {
  blocks = lane_rules.blocks_at(@shift)
  @are_listed(lane_rules, indexes) and lanes.size == indexes.size and every at, index in indexes {
    (start, end) = (blocks.lane_start(index, @run_rules), blocks.lane_end(index, @run_rules))
    @outlines(lanes[at].corners, start, end, @reach())
      and lanes[at].is_blocked == @is_shaded(lane_rules, index)
  }
}

proof fn lanes_are_true(layout: Layout, site: Site, rules: Rules, lanes: [Lane]) {
  require layout.has_lanes_for(site, rules)
  require if layout.lane_rules is some(lane_rules) {
    any indexes: [Int] { layout.shows(lane_rules, indexes, lanes) }
  } else {
    lanes.is_empty()
  }

  claim layout.lists_lanes(site, lanes)

  if layout.lane_rules is some(lane_rules) and rules.aisles?.lanes is some(asked) {
    (frame, run_rules, blocks) =
      (layout.frame, layout.run_rules, lane_rules.blocks_at(layout.shift))
    prove every index: Int {
      (start, end) = (blocks.lane_start(index, run_rules), blocks.lane_end(index, run_rules))
      layout.is_shaded(lane_rules, index) == frame.is_obstructed(site, start, end)
    } by {
      (start, end) = (blocks.lane_start(index, run_rules), blocks.lane_end(index, run_rules))
      shade_means_obstacle(lane_rules, site, asked, frame, run_rules, start, end)
    }
  }
}

// The first and the last block that any row uses decide which lanes have runs before and after
// them.
proof fn spans_the_rows(
  layout: Layout,
  blocks: Blocks,
  firsts: [Int],
  lasts: [Int],
  first: Int,
  last: Int,
) {
  spec rules = layout.run_rules

  require firsts.size == layout.rows.size and lasts.size == layout.rows.size
  require every at, row in layout.rows {
    every index: Int {
      (firsts[at] < index) == has_run_before(row.runs, index, blocks, rules)
    }
  }

  require every at, row in layout.rows {
    every index: Int {
      (index <= lasts[at]) == has_run_after(row.runs, index, blocks, rules)
    }
  }

  require firsts.has(first) and every block in firsts { first <= block }
  require lasts.has(last) and every block in lasts { block <= last }

  claim every index: Int { layout.has_run_before(index, blocks) == (first < index) }

  claim every index: Int { layout.has_run_after(index, blocks) == (index <= last) }
}
