// Packs runs of units into a list of spans, which may be a whole row, a bay or a block. A run is a
// line of units with only the gap between them. Nothing here knows of obstacles or lanes.

import ./marks { Fraction, Mark, earlier, later }

// A stretch of a row that's free for units.
pub data Span { start: Mark, end: Mark }

pub data Run { start: Mark, size: Int }

// `aisle` is the least distance from the end of one run to the start of the next.
pub data RunRules { length: Int, gap: Int, aisle: Int, min_run: Int, max_run: Int }
  where length > 0 and 0 <= gap <= aisle and 1 <= min_run <= max_run

// The distance from the start of one unit to the start of the next one in its run.
pub fn RunRules.pitch(self) -> Int { @length + @gap }

// The length of a block between two lanes, which is that of a run at the limit.
pub fn RunRules.block(self) -> i128 { i128(@max_run) * @pitch() - @gap }

// The distance from the start of one block to the start of the next.
pub fn RunRules.period(self) -> i128 { @block() + @aisle }

pub fn RunRules.end_of(self, run: Run) -> Mark { run.start.plus(run.size * @pitch() - @gap) }

// Places as many units as the spans can hold, with each run in turn as early and then as long as
// that allows. The spans have to be in order.
pub fn pack_spans(spans: [Span], rules: RunRules) -> List<Run> {
  claim rules.allows(result)
  claim every run in result {
    any span in spans { rules.lies_in(run, span) }
  }

  quotas = best_quotas(spans, rules)
  var runs = List<Run>()
  for index, span in spans {
    start = if runs.last() is some(last) {
      later(span.start, rules.end_of(last).plus(rules.aisle))
    } else {
      span.start
    }

    count = rules.capacity(start.room_to(span.end), quotas[index])
    add_runs(edit runs, start, count, rules)
  }

  runs
}

// Packs one more span, which starts at least an aisle after the runs so far.
pub fn append_span(edit runs: List<Run>, span: Span, rules: RunRules) {
  proved require rules.allows(runs)
  proved require if runs.last() is some(last) { rules.leaves_aisle(last, span.start.exact()) }
  claim rules.allows(runs) and (old runs).is_prefix_of(runs)
  claim every i in (old runs).size..runs.size { rules.lies_in(runs[i], span) }

  add_runs(edit runs, span.start, span_capacity(span, rules), rules)
}

// How many units `pack_spans` would place.
pub fn count_packed(spans: [Span], rules: RunRules) -> Int {
  if spans is [span] { return span_capacity(span, rules) }
  first = spans.first() else return 0
  var most = 0
  for ending in reverse endings_of(spans, rules) {
    if ending.after > 0 { break }
    most = max(most, span_capacity(Span { ..first, end: ending.last_end }, rules) + ending.total)
  }

  most
}

// The same for just one span, which needs no search.
pub fn span_capacity(span: Span, rules: RunRules) -> Int {
  rules.capacity(span.start.room_to(span.end), Int.max_value())
}

// Whether the first run that differs starts earlier in `a`, or is longer there. A list that has
// ended counts as starting its next run later.
pub fn is_packed_before(a: [Run], b: [Run]) -> Bool {
  for index, run in a {
    other = b.get(index) else return true
    if run.start.is_before(other.start) { return true }
    if other.start.is_before(run.start) { return false }
    if run.size != other.size { return run.size > other.size }
  }

  false
}

// Decides how many units each span gets. Filling each span to the brim isn't always best: where two
// spans are less than an aisle apart, one unit fewer in the first can make room for a whole run in
// the second. So each span tries the most that it can hold before each way to pack the rest.
fn best_quotas(spans: [Span], rules: RunRules) -> List<Int> {
  if spans.size < 2 { return spans.map(span => span_capacity(span, rules)) }
  var endings = endings_of(spans, rules)
  var quotas = List.filled(spans.size, 0), next_start = Mark(Int.min_value())
  for index, span in spans {
    start = later(span.start, next_start)
    var best = Quota { count: 0, total: 0, spare: 0 }
    while endings.last() is some(ending) and ending.after == index {
      decreases endings.size

      // Even with no units here, the run before may rule an ending out.
      if not ending.last_end.plus(rules.aisle).is_before(next_start) {
        count = span_capacity(Span { start, end: ending.last_end }, rules)
        spare = count - rules.runs_for(count) * rules.min_run
        quota = Quota { count, total: count + ending.total, spare }
        if quota.beats(best) { best = quota }
      }

      _ = endings.pop()
    }

    quotas[index] = best.count
    if best.count > 0 { next_start = start.plus(rules.room_with_aisles(best.count)) }
  }

  quotas
}

// A `count` of units for one span. With it, that span and the later ones hold `total`. Its runs
// have `spare` units more than the minimum needs.
type Quota { count: Int, total: Int, spare: Int }

// This is the packing rule. The most units come first. `add_runs` gives the spare units to the
// earliest runs, so of two counts that tie, the one with more to spare is packed before the other,
// or else the larger is.
fn Quota.beats(self, other: Quota) -> Bool {
  if @total != other.total { return @total > other.total }
  if @spare != other.spare { return @spare > other.spare }
  @count > other.count
}

// One way to pack the spans that follow the one at index `after`. It holds `total` units, if the
// runs before those end by `last_end`.
type Ending { after: Int, total: Int, last_end: Mark }

fn Ending.sorts_before(self, other: Ending) -> Bool {
  if @last_end.is_before(other.last_end) { return false }
  other.last_end.is_before(@last_end) or @total > other.total
}

// For each span from the last to the first, every ending that no other beats on both its total and
// its last end.
fn endings_of(spans: [Span], rules: RunRules) -> List<Ending> {
  last = spans.size - 1
  var endings: List<Ending> = [Ending { after: last, total: 0, last_end: spans[last].end }]
  var options = List<Ending>(), first_open = 0
  for after in reverse 0..last {
    // Leaving any more room than this gains nothing.
    horizon = spans[after].end

    options.clear()
    for at in first_open..endings.size {
      end = endings[at].last_end

      // If the next ending needs at most a pitch more, it does as well as this one with a unit
      // fewer here, unless that would make a run too short. So this one only tries the shortest
      // runs, which saves trying every count before every ending.
      is_matched =
        endings.get(at + 1) is some(next) and not next.last_end.plus(rules.pitch()).is_before(end)

      var quota = Int.max_value()
      loop {
        decreases quota

        fitting = rules.capacity(spans[after + 1].start.room_to(end), quota)
        count = if is_matched { rules.runs_for(fitting) * rules.min_run } else { fitting }
        last_end = earlier(horizon, end.plus(-rules.room_with_aisles(count)))
        options.push(Ending { after, total: endings[at].total + count, last_end })
        if count == 0 or not last_end.is_before(horizon) { break }
        quota = count - 1
      }
    }

    options.sort_with((a, b) => a.sorts_before(b))
    first_open = endings.size
    var most = -1
    for option in options {
      if option.total > most {
        endings.push(option)
        most = option.total
      }
    }
  }

  endings
}

// Lays `count` units in the fewest runs. The full runs come first, so that the aisles line up in
// rows that start level, and the last few give up units to keep every run at the minimum.
fn add_runs(edit runs: List<Run>, start: Mark, count: Int, rules: RunRules) {
  proved require rules.can_share(count) and rules.allows(runs)
  proved require if runs.last() is some(last) { rules.leaves_aisle(last, start.exact()) }
  claim rules.allows(runs) and (old runs).is_prefix_of(runs)
  claim every i in (old runs).size..runs.size {
    start.exact().is_at_most(runs[i].start.exact())
      and rules.leaves_aisle(runs[i], start.exact().plus(rules.room_taken_by(count)))
  }

  var along = 0, left = count
  for later_runs in reverse 0..rules.runs_for(count) {
    invariant later_runs * rules.min_run <= left <= later_runs * rules.max_run
    invariant along >= 0
    invariant along + left * (rules.length + rules.gap) + later_runs * (rules.aisle - rules.gap)
      == rules.room_taken_by(count)
    invariant every i in (old runs).size..runs.size {
      start.exact().is_at_most(runs[i].start.exact())
        and rules.leaves_aisle(runs[i], start.exact().plus(along))
    }

    size = min(rules.max_run, left - later_runs * rules.min_run)
    runs.push(Run { start: start.plus(along), size })
    left -= size
    along += size * rules.pitch() - rules.gap + rules.aisle
  }
}

// The fewest runs that `count` units can be laid in.
fn RunRules.runs_for(self, count: Int) -> Int { count.ceil_div(@max_run) }

// The length of `count` units in the fewest runs, with an aisle after every run.
fn RunRules.room_with_aisles(self, count: Int) -> Int {
  count * @pitch() + @runs_for(count) * (@aisle - @gap)
}

// The most units, up to `quota`, that fit in `room` with their aisles and with no short run.
fn RunRules.capacity(self, room: Int, quota: Int) -> Int {
  require quota >= 0
  claim result <= quota and @can_share(result)
  claim result == 0 or @room_taken_by(result) <= room + @aisle

  @without_short_runs(min(quota, @units_that_fit(room)))
}

// The most units that fit in `room` with their aisles, if the last run may be short.
fn RunRules.units_that_fit(self, room: Int) -> Int {
  claim result >= 0
  claim result == 0 or @room_taken_by(result) <= room + @aisle

  if room < @length { return 0 }
  unbroken = (room + @gap) / @pitch()
  if unbroken <= @max_run { return unbroken }

  // This is `period()`, but in 64 bits, which is enough now that a full run is known to fit.
  // Calling that would slow a plan by about 2%.
  period = @max_run * @pitch() - @gap + @aisle

  // Each full run is counted with the aisle after it, which the last one doesn't need.
  full_runs = (room + @aisle) / period
  rest = room - full_runs * period
  in_last = max(0, rest + @gap) / @pitch()

  // An importer's release doesn't find the proof without this step.
  proof room_by_runs(self, full_runs, in_last)
  full_runs * @max_run + in_last
}

// The largest count, up to this one, that can be shared among runs of the allowed sizes.
fn RunRules.without_short_runs(self, count: Int) -> Int {
  require count >= 0
  claim result <= count and @can_share(result)

  runs = @runs_for(count)
  if runs * @min_run <= count { count } else { (runs - 1) * @max_run }
}

// No run is too short or too long, and each starts at least an aisle after the one before it.
pub spec fn RunRules.allows(self, runs: [Run]) -> Bool {
  (every run in runs { @min_run <= run.size <= @max_run })
    and every i in 1..runs.size { @leaves_aisle(runs[i - 1], runs[i].start.exact()) }
}

pub spec fn RunRules.leaves_aisle(self, run: Run, next_start: Fraction) -> Bool {
  @far_end(run).plus(@aisle).is_at_most(next_start)
}

pub spec fn RunRules.far_end(self, run: Run) -> Fraction {
  run.start.exact().plus(run.size * @length + (run.size - 1) * @gap)
}

pub spec fn RunRules.lies_in(self, run: Run, span: Span) -> Bool {
  span.start.exact().is_at_most(run.start.exact()) and @far_end(run).is_at_most(span.end.exact())
}

pub spec fn Span.misses(self, other: Span) -> Bool {
  @end.exact().is_at_most(other.start.exact()) or other.end.exact().is_at_most(@start.exact())
}

spec fn RunRules.can_share(self, count: Int) -> Bool {
  count >= 0 and count.ceil_div(@max_run) * @min_run <= count
}

// The spec of `room_with_aisles`: what `count` units take in the fewest runs, each with its aisle.
spec fn RunRules.room_taken_by(self, count: Int) -> Int {
  count * (@length + @gap) + count.ceil_div(@max_run) * (@aisle - @gap)
}

// The room that some full runs take, with one that may be shorter after them.
proof fn room_by_runs(rules: RunRules, full_runs: Int, in_last: Int) {
  spec count = full_runs * rules.max_run + in_last
  spec pitch = rules.length + rules.gap

  require full_runs >= 0 and 0 <= in_last <= rules.max_run

  claim rules.room_taken_by(count)
    == full_runs * (rules.max_run * pitch - rules.gap + rules.aisle)
      + if in_last == 0 { 0 } else { in_last * pitch - rules.gap + rules.aisle }

  // This leaves only products to multiply out.
  prove count.ceil_div(rules.max_run) == full_runs + Int(in_last > 0)
}

pub proof fn runs_are_apart(rules: RunRules, runs: [Run], i: Int, j: Int) {
  require rules.allows(runs) and 0 <= i < j < runs.size
  decreases j
  claim rules.leaves_aisle(runs[i], runs[j].start.exact())

  if i + 1 < j { runs_are_apart(rules, runs, i, j - 1) }
}
