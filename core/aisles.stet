// Fills a row so that no obstacle stands in its aisles.
//
// The obstacles cut a row into bays. A bay is all the ground from one obstacle to the next, with
// their clearances and whatever is outside the outline, so it holds any number of spans. An aisle
// has to lie within one bay. So all that a bay passes on to the later ones is whether the last run
// is still owed its aisle. With lanes, that's still so: they only change what a bay can hold.

part lemmas/joins

import ./lanes/blocks { Blocks, keeps_to_blocks }
import ./marks { Fraction, Mark, earlier, later, order_chains }
import ./runs { Run, RunRules, Span, pack_spans, is_packed_before, count_packed, span_capacity }

// Places as many units as the row can hold with its aisles clear. The spans and the bays have to be
// in order. `blocks` is none if there are no lanes.
pub fn fill_bays(spans: [Span], bays: [Span], blocks: Blocks?, rules: RunRules) -> List<Run> {
  claim rules.allows(result)
  claim every run in result {
    any span in spans { rules.lies_in(run, span) }
  }

  claim has_aisles_in(bays, result, rules) and keeps_to_blocks(result, blocks, rules)

  costs = costs_of_owing(spans, bays, blocks, rules)
  var runs = List<Run>()

  // This is none while an aisle is owed.
  var next_start = bays.first()?.start
  for index, bay in bays {
    invariant if runs.last() is some(last) and next_start is some(mark) {
      any other in bays { holds_aisle(other, last, mark.exact(), rules) }
    }

    if next_start is none and runs.last() is some(last) { next_start = aisle_end(last, bay, rules) }
    start = next_start else continue
    room = Span { start: later(bay.start, start), end: bay.end }
    added = fill_room(spans_in(spans, room), room, costs[index], blocks, rules)
    proof joins_on(runs, added, bays, bay, start.exact(), room, rules)
    if added.last() is some(last) { next_start = aisle_end(last, bay, rules) }
    runs.append(added)
  }

  runs
}

// Fills the rest of a bay. It gives up units to end in an aisle if owing one would cost more, or if
// it would cost as much and the runs are then packed better.
fn fill_room(spans: [Span], room: Span, cost: Int, blocks: Blocks?, rules: RunRules) -> List<Run> {
  claim is_filling_of(result, spans, room, blocks, rules)

  if cost == 0 { return fill_in(spans, room, blocks, rules) }
  shorter = before_aisle(room, rules)
  loss = count_in(spans, room, blocks, rules) - count_in(spans, shorter, blocks, rules)
  if loss != cost {
    return fill_in(spans, if loss < cost { shorter } else { room }, blocks, rules)
  }

  (owing, paid) = (fill_in(spans, room, blocks, rules), fill_in(spans, shorter, blocks, rules))
  if is_packed_before(paid, owing) { paid } else { owing }
}

fn fill_in(spans: [Span], room: Span, blocks: Blocks?, rules: RunRules) -> List<Run> {
  claim is_filling_of(result, spans, room, blocks, rules)

  fill_bay(cut_to(spans, room), blocks, rules)
}

// Fills spans that have no obstacle between them.
pub inline fn fill_bay(spans: [Span], blocks: Blocks?, rules: RunRules) -> List<Run> {
  claim rules.allows(result) and keeps_to_blocks(result, blocks, rules)
  claim every run in result {
    any span in spans { rules.lies_in(run, span) }
  }

  if blocks is some(laid) { laid.pack(spans, rules) } else { pack_spans(spans, rules) }
}

// Where the bay's first aisle after this run ends, if it has room for one.
fn aisle_end(run: Run, bay: Span, rules: RunRules) -> Mark? {
  claim if result is some(mark) { holds_aisle(bay, run, mark.exact(), rules) }

  end = later(bay.start, rules.end_of(run)).plus(rules.aisle)
  if bay.end.is_before(end) { none } else { end }
}

// For each bay, how many units the later ones lose if an aisle is still owed at its end.
fn costs_of_owing(spans: [Span], bays: [Span], blocks: Blocks?, rules: RunRules) -> List<Int> {
  var costs = List.filled(bays.size, 0)
  for index in reverse 1..bays.size {
    (bay, cost) = (bays[index], costs[index])
    within = spans_in(spans, bay)
    after_aisle = Span { ..bay, start: bay.start.plus(rules.aisle) }
    costs[index - 1] =
      worth(within, bay, cost, blocks, rules) - worth(within, after_aisle, cost, blocks, rules)
  }

  costs
}

// The most that the rest of a bay adds to its row, when it either ends in an aisle or pays the cost
// of owing one.
fn worth(spans: [Span], room: Span, cost: Int, blocks: Blocks?, rules: RunRules) -> Int {
  // The bay was too narrow for the aisle at its start, so that's still owed.
  if room.end.is_before(room.start) { return -cost }
  most = count_in(spans, room, blocks, rules)
  if cost == 0 {
    most
  } else {
    max(most - cost, count_in(spans, before_aisle(room, rules), blocks, rules))
  }
}

fn before_aisle(room: Span, rules: RunRules) -> Span {
  Span { ..room, end: room.end.plus(-rules.aisle) }
}

fn count_in(spans: [Span], room: Span, blocks: Blocks?, rules: RunRules) -> Int {
  if blocks is some(laid) {
    if spans is [span] { return laid.capacity(overlap(span, room), rules) }
    return laid.pack(cut_to(spans, room), rules).sum(run => run.size)
  }

  // Most bays hold one span, and this is asked several times of each.
  if spans is [span] { return span_capacity(overlap(span, room), rules) }
  count_packed(cut_to(spans, room), rules)
}

// The parts of the spans that are within the room.
fn cut_to(spans: [Span], room: Span) -> List<Span> {
  spans_in(spans, room).map(span => overlap(span, room))
}

// The spans that are at least partly within the room.
fn spans_in(spans: [Span], room: Span) -> [Span] {
  claim every span in result { spans.has(span) }

  rest = spans[spans.partition_point(span => not room.start.is_before(span.end))..]
  rest[..rest.partition_point(span => span.start.is_before(room.end))]
}

fn overlap(a: Span, b: Span) -> Span {
  claim every run: Run, rules: RunRules {
    if rules.lies_in(run, result) { rules.lies_in(run, a) and rules.lies_in(run, b) }
  } by {
    // Without this, comparing the three fractions takes a long search.
    order_chains(a.start.exact(), result.start.exact(), run.start.exact())
  }

  Span { start: later(a.start, b.start), end: earlier(a.end, b.end) }
}

// The runs keep their rules, and each lies within the room and one of the spans.
spec fn is_filling_of(
  runs: [Run],
  spans: [Span],
  room: Span,
  blocks: Blocks?,
  rules: RunRules,
) -> Bool {
  rules.allows(runs) and keeps_to_blocks(runs, blocks, rules) and every run in runs {
    rules.lies_in(run, room) and any span in spans { rules.lies_in(run, span) }
  }
}

// Each two neighboring runs have an aisle between them that lies within one bay.
pub spec fn has_aisles_in(bays: [Span], runs: [Run], rules: RunRules) -> Bool {
  every i in 1..runs.size {
    any bay in bays { holds_aisle(bay, runs[i - 1], runs[i].start.exact(), rules) }
  }
}

// At least an aisle's width of the bay lies between the run and the start of the next one.
pub spec fn holds_aisle(bay: Span, run: Run, next_start: Fraction, rules: RunRules) -> Bool {
  first_end = bay.start.exact().plus(rules.aisle)
  rules.leaves_aisle(run, next_start)
    and rules.leaves_aisle(run, bay.end.exact())
    and first_end.is_at_most(next_start)
    and first_end.is_at_most(bay.end.exact())
}
