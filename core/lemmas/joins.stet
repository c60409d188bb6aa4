// Shows that runs keep their aisles as one bay's are added after another's.

part of aisles

// Runs that are an aisle apart within one bay have their aisles in it.
pub proof fn share_a_bay(runs: [Run], bay: Span, rules: RunRules) {
  require rules.allows(runs) and every run in runs { rules.lies_in(run, bay) }
  claim every i in 1..runs.size { holds_aisle(bay, runs[i - 1], runs[i].start.exact(), rules) } by {
    pair_shares_a_bay(runs[i - 1], runs[i], bay, rules)
  }
}

proof fn pair_shares_a_bay(a: Run, b: Run, bay: Span, rules: RunRules) {
  require a.size >= 1 and b.size >= 1 and rules.leaves_aisle(a, b.start.exact())
  require rules.lies_in(a, bay) and rules.lies_in(b, bay)
  claim holds_aisle(bay, a, b.start.exact(), rules)

  (first_end, end) = (bay.start.exact().plus(rules.aisle), rules.far_end(a).plus(rules.aisle))
  order_chains(bay.start.exact(), a.start.exact(), rules.far_end(a))
  order_chains(b.start.exact(), rules.far_end(b), bay.end.exact())
  order_chains(first_end, end, b.start.exact())
  order_chains(end, b.start.exact(), bay.end.exact())
  order_chains(first_end, end, bay.end.exact())
}

proof fn may_start_later(bay: Span, run: Run, start: Fraction, delayed: Fraction, rules: RunRules) {
  require start.is_at_most(delayed)
  claim if holds_aisle(bay, run, start, rules) { holds_aisle(bay, run, delayed, rules) }

  order_chains(rules.far_end(run).plus(rules.aisle), start, delayed)
  order_chains(bay.start.exact().plus(rules.aisle), start, delayed)
}

proof fn joins_on(
  runs: [Run],
  added: [Run],
  bays: [Span],
  bay: Span,
  start: Fraction,
  room: Span,
  rules: RunRules,
) {
  require rules.allows(runs) and has_aisles_in(bays, runs, rules)
  require if runs.last() is some(last) {
    any other in bays { holds_aisle(other, last, start, rules) }
  }

  require bays.has(bay) and room.end == bay.end
  require start.is_at_most(room.start.exact()) and bay.start.exact().is_at_most(room.start.exact())
  require rules.allows(added) and every run in added { rules.lies_in(run, room) }
  claim rules.allows(runs + added) and has_aisles_in(bays, runs + added, rules)

  prove every run in added { rules.lies_in(run, bay) } by {
    order_chains(bay.start.exact(), room.start.exact(), run.start.exact())
  }

  share_a_bay(added, bay, rules)
  if runs.last() is some(last) and added.first() is some(first) {
    order_chains(start, room.start.exact(), first.start.exact())
    prove every other in bays {
      if holds_aisle(other, last, start, rules) {
        holds_aisle(other, last, first.start.exact(), rules)
      }
    } by {
      may_start_later(other, last, start, first.start.exact(), rules)
    }
  }
}
