// Fills a row so that no obstacle stands in its aisles.
//
// The obstacles cut a row into bays. A bay is all the ground from one obstacle to the next, with
// their clearances and whatever is outside the outline, so it holds any number of spans. An aisle
// has to lie within one bay. So all that a bay passes on to the later ones is whether the last run
// is still owed its aisle. With lanes, that's still so: they only change what a bay can hold.

part lemmas/joins

import ./marks { Fraction, Mark, later, order_chains }
import ./packer { Packer, spans_in }
import ./runs { Run, RunRules, Span, is_packed_before }

// Places as many units as the row can hold with its aisles clear. The spans and the bays have to be
// in order.
pub fn fill_around_obstacles(spans: [Span], bays: [Span], packer: Packer) -> List<Run> {
  claim packer.has_packed(result, spans) and has_aisles_in(bays, result, packer.rules)

  rules = packer.rules
  costs = costs_of_owing(spans, bays, packer)
  var runs = List<Run>()

  // This is none while an aisle is owed.
  var next_start = bays.first()?.start
  for index, bay in bays {
    invariant if runs.last() is some(last) and next_start is some(mark) {
      any other in bays { holds_aisle(other, last, mark.exact(), rules) }
    }

    if next_start is none and runs.last() is some(last) { next_start = aisle_end(last, bay, rules) }
    start = next_start else continue
    room = Span { start: later(bay.start, start), end: bay.end }
    added = finish_bay(spans_in(spans, room), room, costs[index], packer)
    proof joins_on(runs, added, bays, bay, start.exact(), room, rules)
    if added.last() is some(last) { next_start = aisle_end(last, bay, rules) }
    runs.append(added)
  }

  runs
}

// Fills the room that's left in a bay. It gives up units to end in an aisle if owing one would cost
// more, or if it would cost as much and the runs are then packed better.
fn finish_bay(spans: [Span], room: Span, cost: Int, packer: Packer) -> List<Run> {
  claim packer.has_packed_within(result, spans, room)

  if cost == 0 { return packer.pack_within(spans, room) }
  shorter = before_aisle(room, packer.rules)
  loss = packer.count_within(spans, room) - packer.count_within(spans, shorter)
  if loss != cost {
    return packer.pack_within(spans, if loss < cost { shorter } else { room })
  }

  (owing, paid) = (packer.pack_within(spans, room), packer.pack_within(spans, shorter))
  if is_packed_before(paid, owing) { paid } else { owing }
}

// Where the bay's first aisle after this run ends, if it has room for one.
fn aisle_end(run: Run, bay: Span, rules: RunRules) -> Mark? {
  claim if result is some(mark) { holds_aisle(bay, run, mark.exact(), rules) }

  end = later(bay.start, rules.end_of(run)).plus(rules.aisle)
  if bay.end.is_before(end) { none } else { end }
}

// For each bay, how many units the later ones lose if an aisle is still owed at its end.
fn costs_of_owing(spans: [Span], bays: [Span], packer: Packer) -> List<Int> {
  var costs = List.filled(bays.size, 0)
  for index in reverse 1..bays.size {
    (bay, cost) = (bays[index], costs[index])
    within = spans_in(spans, bay)
    after_aisle = Span { ..bay, start: bay.start.plus(packer.rules.aisle) }
    costs[index - 1] = worth(within, bay, cost, packer) - worth(within, after_aisle, cost, packer)
  }

  costs
}

// The most that the rest of a bay adds to its row, when it either ends in an aisle or pays the cost
// of owing one.
fn worth(spans: [Span], room: Span, cost: Int, packer: Packer) -> Int {
  // The bay was too narrow for the aisle at its start, so that's still owed.
  if room.end.is_before(room.start) { return -cost }
  most = packer.count_within(spans, room)
  if cost == 0 { return most }
  max(most - cost, packer.count_within(spans, before_aisle(room, packer.rules)))
}

fn before_aisle(room: Span, rules: RunRules) -> Span {
  Span { ..room, end: room.end.plus(-rules.aisle) }
}

// Each two neighboring runs have an aisle between them that lies within one bay.
pub spec fn has_aisles_in(bays: [Span], runs: [Run], rules: RunRules) -> Bool {
  every i in 1..runs.size {
    any bay in bays { holds_aisle(bay, runs[i - 1], runs[i].start.exact(), rules) }
  }
}

// At least an aisle's width of the bay lies between the run and the start of the next one.
pub spec fn holds_aisle(bay: Span, run: Run, next_start: Fraction, rules: RunRules) -> Bool {
  first_end = bay.start.exact().plus(rules.aisle)
  rules.leaves_aisle(run, next_start)
    and rules.leaves_aisle(run, bay.end.exact())
    and first_end.is_at_most(next_start)
    and first_end.is_at_most(bay.end.exact())
}
