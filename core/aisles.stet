// Fills a row so that no obstacle stands in its aisles.
//
// The obstacles cut a row into bays. A bay is all the ground from one obstacle to the next, with
// their clearances and whatever is outside the outline, so it holds any number of spans. An aisle
// has to lie within one bay. So all that a bay passes on to the later ones is whether the last run
// is still owed its aisle.

import ./marks { Mark, earlier, later }
import ./runs { Run, RunRules, Span, fill_row, row_capacity, span_capacity }

// Places as many units as the row can hold with its aisles clear. The spans and the bays have to be
// in order.
pub fn fill_bays(spans: [Span], bays: [Span], rules: RunRules) -> List<Run> {
  costs = costs_of_owing(spans, bays, rules)
  var runs = List<Run>()

  // This is none while an aisle is owed.
  var next_start = bays.first()?.start
  for index, bay in bays {
    if next_start is none and runs.last() is some(last) { next_start = aisle_end(last, bay, rules) }
    start = next_start else continue
    room = Span { start: later(bay.start, start), end: bay.end }
    added = fill_room(spans_in(spans, room), room, costs[index], rules)
    if added.last() is some(last) { next_start = aisle_end(last, bay, rules) }
    runs.append(added)
  }

  runs
}

// Fills the rest of a bay. It only gives up units to end in an aisle if owing one would cost more.
fn fill_room(spans: [Span], room: Span, cost: Int, rules: RunRules) -> List<Run> {
  shorter = before_aisle(room, rules)
  gains = cost > 0 and count_in(spans, room, rules) - count_in(spans, shorter, rules) < cost
  fill_row(cut_to(spans, if gains { shorter } else { room }), rules)
}

// Where the bay's first aisle after this run ends, if it has room for one.
fn aisle_end(run: Run, bay: Span, rules: RunRules) -> Mark? {
  end = later(bay.start, rules.end_of(run)).plus(rules.aisle)
  if bay.end.is_before(end) { none } else { end }
}

// For each bay, how many units the later ones lose if an aisle is still owed at its end.
fn costs_of_owing(spans: [Span], bays: [Span], rules: RunRules) -> List<Int> {
  var costs = List.filled(bays.size, 0)
  for index in reverse 1..bays.size {
    (bay, cost) = (bays[index], costs[index])
    within = spans_in(spans, bay)
    after_aisle = Span { ..bay, start: bay.start.plus(rules.aisle) }
    costs[index - 1] = worth(within, bay, cost, rules) - worth(within, after_aisle, cost, rules)
  }

  costs
}

// The most that the rest of a bay adds to its row, when it either ends in an aisle or pays the cost
// of owing one.
fn worth(spans: [Span], room: Span, cost: Int, rules: RunRules) -> Int {
  // The bay was too narrow for the aisle at its start, so that's still owed.
  if room.end.is_before(room.start) { return -cost }
  most = count_in(spans, room, rules)
  if cost == 0 {
    most
  } else {
    max(most - cost, count_in(spans, before_aisle(room, rules), rules))
  }
}

fn before_aisle(room: Span, rules: RunRules) -> Span {
  Span { ..room, end: room.end.plus(-rules.aisle) }
}

fn count_in(spans: [Span], room: Span, rules: RunRules) -> Int {
  // Most bays hold one span, and this is asked several times of each.
  if spans is [span] { return span_capacity(overlap(span, room), rules) }
  row_capacity(cut_to(spans, room), rules)
}

// The parts of the spans that are within the room.
fn cut_to(spans: [Span], room: Span) -> List<Span> {
  spans_in(spans, room).map(span => overlap(span, room))
}

// The spans that are at least partly within the room.
fn spans_in(spans: [Span], room: Span) -> [Span] {
  rest = spans[spans.partition_point(span => not room.start.is_before(span.end))..]
  rest[..rest.partition_point(span => span.start.is_before(room.end))]
}

fn overlap(a: Span, b: Span) -> Span {
  Span { start: later(a.start, b.start), end: earlier(a.end, b.end) }
}
