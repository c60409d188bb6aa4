// Shows that runs keep their aisles as one bay's are added after another's.

part of aisles

// Runs that are an aisle apart within one bay have their aisles in it.
proof fn share_a_bay(runs: [Run], bay: Span, rules: RunRules) {
  require rules.allows(runs) and every run in runs { rules.lies_in(run, bay) }
  claim every i in 1..runs.size { holds_aisle(bay, runs[i - 1], runs[i].start.exact(), rules) }
}

proof fn joins_on(
  runs: [Run],
  added: [Run],
  bays: [Span],
  bay: Span,
  start: Fraction,
  room: Span,
  rules: RunRules,
) {
  require rules.allows(runs) and has_aisles_in(bays, runs, rules)
  require if runs.last() is some(last) {
    any other in bays { holds_aisle(other, last, start, rules) }
  }

  require bays.has(bay) and room.end == bay.end
  require start.is_at_most(room.start.exact()) and bay.start.exact().is_at_most(room.start.exact())
  require rules.allows(added) and every run in added { rules.lies_in(run, room) }
  claim rules.allows(runs + added) and has_aisles_in(bays, runs + added, rules)

  share_a_bay(added, bay, rules)
  if runs.last() is some(last) and added.first() is some(first) {
    order_chains(start, room.start.exact(), first.start.exact())
  }
}
