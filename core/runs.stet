// Places runs of units along one row. A run is a line of units with only the gap between them.

// A stretch of a row that's free for units.
pub data Span { start: Int, end: Int }

pub data Run { start: Int, size: Int }

// `aisle` is the least distance from the end of one run to the start of the next.
pub data RunRules { length: Int, gap: Int, aisle: Int, min_run: Int, max_run: Int }
  where length > 0 and 0 <= gap <= aisle and 1 <= min_run <= max_run

// The distance from the start of one unit to the start of the next one in its run.
pub fn RunRules.pitch(self) -> Int { @length + @gap }

pub fn RunRules.end_of(self, run: Run) -> Int { run.start + run.size * @pitch() - @gap }

// Fills each span in turn with as many units as it can hold. The spans have to be in order.
pub fn fill_row(spans: [Span], rules: RunRules) -> List<Run> {
  var runs = List<Run>()
  for span in spans {
    start = if runs.last() is some(last) {
      max(span.start, rules.end_of(last) + rules.aisle)
    } else {
      span.start
    }

    add_runs(edit runs, start, rules.capacity(span.end - start), rules)
  }

  runs
}

// Lays `count` units in the fewest runs. The full runs come first, so that the aisles line up in
// rows that start level, and the last few give up units to keep every run at the minimum.
fn add_runs(edit runs: List<Run>, start: Int, count: Int, rules: RunRules) {
  var at = start, left = count
  for later_runs in reverse 0..rules.runs_for(count) {
    run = Run { start: at, size: min(rules.max_run, left - later_runs * rules.min_run) }
    runs.push(run)
    left -= run.size
    at = rules.end_of(run) + rules.aisle
  }
}

// The fewest runs that `count` units can be laid in.
fn RunRules.runs_for(self, count: Int) -> Int { count.ceil_div(@max_run) }

// The most units that fit in `room`, with their aisles and with no short run.
fn RunRules.capacity(self, room: Int) -> Int {
  if room < @length { return 0 }
  unbroken = (room + @gap) / @pitch()
  if unbroken <= @max_run { return @without_short_runs(unbroken) }

  // Each full run is counted with the aisle after it, which the last one doesn't need.
  period = @max_run * @pitch() - @gap + @aisle
  full_runs = (room + @aisle) / period
  rest = room - full_runs * period
  @without_short_runs(full_runs * @max_run + max(0, rest + @gap) / @pitch())
}

// The largest count, up to this one, that can be shared among runs of the allowed sizes.
fn RunRules.without_short_runs(self, count: Int) -> Int {
  runs = @runs_for(count)
  if runs * @min_run <= count { count } else { (runs - 1) * @max_run }
}
