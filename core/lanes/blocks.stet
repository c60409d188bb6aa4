// Packs spans so that every run lies within one of the blocks between evenly spaced lanes.
//
// A lane is as wide as an aisle. So unless an obstacle is in the way, each block can be packed
// without regard to the others.

import ../marks { Fraction, Mark, order_chains }
import ../runs { Run, RunRules, Span, pack_spans, append_span, span_capacity }

// Block 0 starts `shift` past the origin, and each block has the number of the lane just before it.
// A run's limit may be any Int, so a block can be far too long for a Mark.
pub data Blocks { origin: Mark, shift: i128 }

// How far past the origin this block starts.
fn Blocks.start_of(self, index: Int, rules: RunRules) -> i128 { @shift + index * rules.period() }

// The stretch that this lane takes from every row. It has to be near the site.
pub fn Blocks.lane(self, index: Int, rules: RunRules) -> Span {
  claim result.start.exact() == @lane_start(index, rules)
  claim result.end.exact() == @lane_end(index, rules)

  end = @origin.plus(Int(@start_of(index, rules)))
  Span { start: end.plus(-rules.aisle), end }
}

// The last block that starts at or before the mark.
pub fn Blocks.index_at(self, mark: Mark, rules: RunRules) -> Int {
  claim @lane_end(result, rules).is_at_most(mark.exact())
  claim not @lane_end(result + 1, rules).is_at_most(mark.exact())

  Int((@origin.room_to(mark) - @shift).floor_div(rules.period()))
}

// Places as many units as the blocks can hold. The spans have to be in order.
pub fn Blocks.pack(self, spans: [Span], rules: RunRules) -> List<Run> {
  claim rules.allows(result) and keeps_to_blocks(result, self, rules)
  claim every run in result {
    any span in spans { rules.lies_in(run, span) }
  }

  var runs = List<Run>(), first_empty = Int.min_value()
  for at, span in spans {
    invariant @has_packed(runs, spans, rules) and @is_empty_from(first_empty, runs, rules)

    first = max(first_empty, @index_at(span.start, rules))
    last = @index_at(span.end, rules)
    if last < first { continue }
    proof lanes_are_in_order(self, @index_at(span.start, rules) + 1, first + 1, rules)
    runs.reserve(last - first + 1)
    if first < last { @append_lone_part(edit runs, span, first, rules) }
    for index in first + 1..last {
      invariant @has_packed(runs, spans, rules) and @is_empty_from(min(index, last), runs, rules)

      run = Run { start: @origin.plus(Int(@start_of(index, rules))), size: rules.max_run }
      proof fills_its_block(self, run, span, first, index, last, rules)
      runs.push(run)
    }

    @append_shared_block(edit runs, spans[at..], last, rules)
    first_empty = last + 1
  }

  runs
}

// Packs the block that the first span ends in, which the next ones may share.
fn Blocks.append_shared_block(
  self,
  edit runs: List<Run>,
  spans: [Span],
  index: Int,
  rules: RunRules,
) {
  proved require rules.allows(runs) and @is_empty_from(index, runs, rules)
  claim @has_added(old runs, runs, spans, index, rules)

  end = @start_of(index, rules) + rules.block()
  sharing = spans[..spans.partition_point(span => @origin.room_to(span.start) < end)]
  if sharing is [span] { return @append_lone_part(edit runs, span, index, rules) }
  added = pack_spans(sharing.map(span => @part_of(span, index, rules)), rules)
  proof adds_in_block(self, runs, added, spans, index, rules)
  runs.append(added)
}

// Packs the span's part of a block that no other span reaches.
fn Blocks.append_lone_part(self, edit runs: List<Run>, span: Span, index: Int, rules: RunRules) {
  proved require rules.allows(runs) and @is_empty_from(index, runs, rules)
  claim @has_added(old runs, runs, [span], index, rules)

  append_span(edit runs, @part_of(span, index, rules), rules)
}

// How many units `pack` would place. For a lone span, that's found without placing them.
pub fn Blocks.count(self, spans: [Span], rules: RunRules) -> Int {
  [span] = spans else return @pack(spans, rules).sum(run => run.size)
  (first, last) = (@index_at(span.start, rules), @index_at(span.end, rules))
  in_first = span_capacity(@part_of(span, first, rules), rules)
  if last <= first { return in_first }
  in_first + (last - first - 1) * rules.max_run + span_capacity(@part_of(span, last, rules), rules)
}

// The part of the span that's in this block. The span has to reach the block or the lane after it.
fn Blocks.part_of(self, span: Span, index: Int, rules: RunRules) -> Span {
  claim @lane_end(index, rules).is_at_most(result.start.exact())
  claim every run: Run {
    if rules.lies_in(run, result) { rules.lies_in(run, span) and @holds(index, run, rules) }
  } by {
    order_chains(span.start.exact(), result.start.exact(), run.start.exact())
  }

  start = @start_of(index, rules)
  end = start + rules.block()
  Span {
    start: if start <= @origin.room_to(span.start) { span.start } else { @origin.plus(Int(start)) },
    end: if end <= @origin.room_to(span.end) { @origin.plus(Int(end)) } else { span.end },
  }
}

// Lanes are as wide as an aisle, with just a run at the limit between one and the next.
pub spec fn Blocks.lane_end(self, index: Int, rules: RunRules) -> Fraction {
  full_run = rules.max_run * rules.length + (rules.max_run - 1) * rules.gap
  @origin.exact().plus(@shift + index * (full_run + rules.aisle))
}

pub spec fn Blocks.lane_start(self, index: Int, rules: RunRules) -> Fraction {
  @lane_end(index, rules).plus(-rules.aisle)
}

// The run is wholly before this lane.
pub spec fn Blocks.is_before(self, run: Run, index: Int, rules: RunRules) -> Bool {
  rules.far_end(run).is_at_most(@lane_start(index, rules))
}

pub spec fn Blocks.is_after(self, run: Run, index: Int, rules: RunRules) -> Bool {
  @lane_end(index, rules).is_at_most(run.start.exact())
}

// The run lies between this lane and the next.
pub spec fn Blocks.holds(self, index: Int, run: Run, rules: RunRules) -> Bool {
  @is_after(run, index, rules) and @is_before(run, index + 1, rules)
}

// If there are lanes, each run lies within one block.
pub spec fn keeps_to_blocks(runs: [Run], blocks: Blocks?, rules: RunRules) -> Bool {
  if blocks is some(laid) {
    every run in runs {
      any index: Int { laid.holds(index, run, rules) }
    }
  }
}

// The rest shows that runs keep their rules as one block's are added after another's.

spec fn Blocks.has_packed(self, runs: [Run], spans: [Span], rules: RunRules) -> Bool {
  rules.allows(runs) and keeps_to_blocks(runs, self, rules) and every run in runs {
    any span in spans { rules.lies_in(run, span) }
  }
}

// The runs end before this lane.
spec fn Blocks.is_empty_from(self, index: Int, runs: [Run], rules: RunRules) -> Bool {
  if runs.last() is some(last) { rules.leaves_aisle(last, @lane_end(index, rules)) }
}

// The only change is that runs were added in this block.
spec fn Blocks.has_added(
  self,
  before: [Run],
  after: [Run],
  spans: [Span],
  index: Int,
  rules: RunRules,
) -> Bool {
  rules.allows(after)
    and before.is_prefix_of(after)
    and @is_empty_from(index + 1, after, rules)
    and every i in before.size..after.size {
      @holds(index, after[i], rules) and any span in spans { rules.lies_in(after[i], span) }
    }
}

pub proof fn lanes_are_in_order(blocks: Blocks, a: Int, b: Int, rules: RunRules) {
  claim if a <= b {
    blocks.lane_end(a, rules).whole <= blocks.lane_end(b, rules).whole
  }
}

// A full run that starts a block between two that a span reaches lies in that block and that span.
proof fn fills_its_block(
  blocks: Blocks,
  run: Run,
  span: Span,
  first: Int,
  index: Int,
  last: Int,
  rules: RunRules,
) {
  require first < index < last
  require not blocks.lane_end(first + 1, rules).is_at_most(span.start.exact())
  require blocks.lane_end(last, rules).is_at_most(span.end.exact())
  require run.start.exact() == blocks.lane_end(index, rules) and run.size == rules.max_run
  claim blocks.holds(index, run, rules) and rules.lies_in(run, span)

  // A block is just as long as a full run.
  prove rules.far_end(run) == blocks.lane_start(index + 1, rules)
}

proof fn adds_in_block(
  blocks: Blocks,
  runs: [Run],
  added: [Run],
  spans: [Span],
  index: Int,
  rules: RunRules,
) {
  require rules.allows(runs) and blocks.is_empty_from(index, runs, rules) and rules.allows(added)
  require every run in added {
    blocks.holds(index, run, rules) and any span in spans { rules.lies_in(run, span) }
  }

  claim blocks.has_added(runs, runs + added, spans, index, rules)
}

// A run that starts in a block is after the lanes up to that block's, and before all the others.
pub proof fn sides_follow_blocks(
  blocks: Blocks,
  run: Run,
  block: Int,
  index: Int,
  rules: RunRules,
) {
  require run.size >= 1 and any other: Int { blocks.holds(other, run, rules) }
  require blocks.is_after(run, block, rules) and not blocks.is_after(run, block + 1, rules)
  claim blocks.is_before(run, index, rules) == (block < index)
  claim blocks.is_after(run, index, rules) == (index <= block)

  prove every other: Int {
    if blocks.holds(other, run, rules) { other == block }
  }

  lanes_are_in_order(blocks, block + 1, index, rules)
  lanes_are_in_order(blocks, index, block, rules)
}
