// A row on whole numbers, and a slow model of the best way to fill it.
import ./marks { Mark, counted_in }
import ./runs { Run, RunRules, Span }

pub data Stretch { start: Int, end: Int }
pub data WholeRun { start: Int, size: Int }

// A wall with no thickness is a fence. If the row has lanes, one of them ends at `shift`.
pub data Ground { spans: List<Stretch>, walls: List<Stretch> = [], end: Int, shift: Int? = none }

pub fn units_of(runs: [WholeRun]) -> Int { runs.sum(run => run.size) }

// Slides an aisle along from a run's end until no wall is in it, and returns where it ends.
fn Ground.next_start(self, run_end: Int, rules: RunRules) -> Int {
  var at = run_end
  while @walls.any(wall => at < wall.end and wall.start < at + rules.aisle) { at += 1 }
  at + rules.aisle
}

fn Ground.meets_lane(self, start: Int, end: Int, rules: RunRules) -> Bool {
  shift = @shift else return false
  block = rules.max_run * rules.length + (rules.max_run - 1) * rules.gap
  (start - shift).floor_mod(block + rules.aisle) + end - start > block
}

// The model tries every size of run at every position, from the far end of the row backward. So of
// the ways that hold the most, the last that it tries starts earliest, and then is longest.
pub fn Ground.best_runs(self, rules: RunRules) -> List<WholeRun> {
  var best_from = List.filled(@end + rules.aisle + 1, List<WholeRun>())
  for start in reverse 0..@end {
    best_from[start] = best_from[start + 1]
    for size in rules.min_run..=rules.max_run {
      end = start + size * rules.length + (size - 1) * rules.gap
      if @meets_lane(start, end, rules) { break }
      if @spans.any(span => span.start <= start and end <= span.end) {
        rest = best_from[@next_start(end, rules)]
        if size + units_of(rest) >= units_of(best_from[start]) {
          best_from[start] = [WholeRun { start, size }] + rest
        }
      }
    }
  }

  best_from[0]
}

// To try the package on fractions, the model counts in this many parts of the package's unit. These
// three convert between them, so the rules' lengths have to be multiples of `parts`.
pub fn spans_of(stretches: [Stretch], parts: Int) -> List<Span> {
  stretches.map(each => Span { start: Mark.of(each.start, parts), end: Mark.of(each.end, parts) })
}

pub fn divided(rules: RunRules, parts: Int) -> RunRules {
  (length, gap, aisle) = (rules.length / parts, rules.gap / parts, rules.aisle / parts)
  RunRules { ..rules, length, gap, aisle }
}

pub fn whole_runs(runs: [Run], parts: Int) -> List<WholeRun> {
  runs.map(run => WholeRun { start: counted_in(parts, run.start), size: run.size })
}
