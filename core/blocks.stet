// Fills a row so that every run lies within one of the blocks between evenly spaced lanes.
//
// A lane is as wide as an aisle. So unless an obstacle is in the way, each block can be filled
// without regard to the others.

import ./marks { Mark }
import ./runs { Run, RunRules, Span, fill_row, fill_span, span_capacity }

// Block 0 starts `shift` past the origin, and each block has the number of the lane just before it.
// A run's limit may be any Int, so a block can be far too long for a Mark.
pub data Blocks { origin: Mark, shift: i128 }

// How far past the origin this block starts.
fn Blocks.start_of(self, index: Int, rules: RunRules) -> i128 { @shift + index * rules.period() }

// The stretch that this lane takes from every row. It has to be near the site.
pub fn Blocks.lane(self, index: Int, rules: RunRules) -> Span {
  end = @origin.plus(Int(@start_of(index, rules)))
  Span { start: end.plus(-rules.aisle), end }
}

// The last block that starts at or before the mark.
pub fn Blocks.index_at(self, mark: Mark, rules: RunRules) -> Int {
  Int((@origin.room_to(mark) - @shift).floor_div(rules.period()))
}

// Places as many units as the blocks can hold. The spans have to be in order.
pub fn Blocks.fill(self, spans: [Span], rules: RunRules) -> List<Run> {
  var runs = List<Run>(), first_empty = Int.min_value()
  for at, span in spans {
    first = max(first_empty, @index_at(span.start, rules))
    last = @index_at(span.end, rules)
    if last < first { continue }
    runs.reserve(last - first + 1)
    if first < last { fill_span(edit runs, @part_of(span, first, rules), rules) }
    for index in first + 1..last {
      runs.push(Run { start: @origin.plus(Int(@start_of(index, rules))), size: rules.max_run })
    }

    @fill_block(edit runs, spans[at..], last, rules)
    first_empty = last + 1
  }

  runs
}

// Fills the block that the first span ends in, which the next ones may share.
fn Blocks.fill_block(self, edit runs: List<Run>, spans: [Span], index: Int, rules: RunRules) {
  end = @start_of(index, rules) + rules.block()
  sharing = spans[..spans.partition_point(span => @origin.room_to(span.start) < end)]
  if sharing is [span] {
    return fill_span(edit runs, @part_of(span, index, rules), rules)
  }

  runs.append(fill_row(sharing.map(span => @part_of(span, index, rules)), rules))
}

// How many units `fill` would place in a row of one span.
pub fn Blocks.capacity(self, span: Span, rules: RunRules) -> Int {
  (first, last) = (@index_at(span.start, rules), @index_at(span.end, rules))
  in_first = span_capacity(@part_of(span, first, rules), rules)
  if last <= first { return in_first }
  in_first + (last - first - 1) * rules.max_run + span_capacity(@part_of(span, last, rules), rules)
}

// The part of the span that's in this block. The span has to reach the block or the lane after it.
fn Blocks.part_of(self, span: Span, index: Int, rules: RunRules) -> Span {
  start = @start_of(index, rules)
  end = start + rules.block()
  Span {
    start: if start <= @origin.room_to(span.start) { span.start } else { @origin.plus(Int(start)) },
    end: if end <= @origin.room_to(span.end) { @origin.plus(Int(end)) } else { span.end },
  }
}
