// Shows that runs keep their rules as one block's are added after another's.

part of blocks

spec fn Blocks.has_filled(self, runs: [Run], spans: [Span], rules: RunRules) -> Bool {
  rules.allows(runs) and keeps_to_blocks(runs, self, rules) and every run in runs {
    any span in spans { rules.lies_in(run, span) }
  }
}

// The runs end before this lane.
spec fn Blocks.is_empty_from(self, index: Int, runs: [Run], rules: RunRules) -> Bool {
  if runs.last() is some(last) { rules.leaves_aisle(last, @lane_end(index, rules)) }
}

// The only change is that runs were added in this block.
spec fn Blocks.has_added(
  self,
  before: [Run],
  after: [Run],
  spans: [Span],
  index: Int,
  rules: RunRules,
) -> Bool {
  rules.allows(after)
    and before.is_prefix_of(after)
    and @is_empty_from(index + 1, after, rules)
    and every i in before.size..after.size {
      @holds(index, after[i], rules) and any span in spans { rules.lies_in(after[i], span) }
    }
}

pub proof fn lanes_are_in_order(blocks: Blocks, a: Int, b: Int, rules: RunRules) {
  claim if a <= b {
    blocks.lane_end(a, rules).whole <= blocks.lane_end(b, rules).whole
  }
}

// A full run that starts a block between two that a span reaches lies in that block and that span.
proof fn fills_its_block(
  blocks: Blocks,
  run: Run,
  span: Span,
  first: Int,
  index: Int,
  last: Int,
  rules: RunRules,
) {
  require first < index < last
  require not blocks.lane_end(first + 1, rules).is_at_most(span.start.exact())
  require blocks.lane_end(last, rules).is_at_most(span.end.exact())
  require run.start.exact() == blocks.lane_end(index, rules) and run.size == rules.max_run
  claim blocks.holds(index, run, rules) and rules.lies_in(run, span)

  // A block is just as long as a full run.
  prove rules.far_end(run) == blocks.lane_start(index + 1, rules)
}

proof fn adds_in_block(
  blocks: Blocks,
  runs: [Run],
  added: [Run],
  spans: [Span],
  index: Int,
  rules: RunRules,
) {
  require rules.allows(runs) and blocks.is_empty_from(index, runs, rules) and rules.allows(added)
  require every run in added {
    blocks.holds(index, run, rules) and any span in spans { rules.lies_in(run, span) }
  }

  claim blocks.has_added(runs, runs + added, spans, index, rules)
}

// A run that starts in a block is after the lanes up to that block's, and before all the others.
pub proof fn sides_follow_blocks(
  blocks: Blocks,
  run: Run,
  block: Int,
  index: Int,
  rules: RunRules,
) {
  require run.size >= 1 and any other: Int { blocks.holds(other, run, rules) }
  require blocks.is_after(run, block, rules) and not blocks.is_after(run, block + 1, rules)
  claim blocks.is_before(run, index, rules) == (block < index)
  claim blocks.is_after(run, index, rules) == (index <= block)

  prove every other: Int {
    if blocks.holds(other, run, rules) { other == block }
  }

  lanes_are_in_order(blocks, block + 1, index, rules)
  lanes_are_in_order(blocks, index, block, rules)
}
