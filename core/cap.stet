// Takes units off the end of a candidate that holds more than the caller's cap.

import ./grid { Row }
import ./runs { Run }

// Gives up at least `surplus` units, back from the end of the last row. It only gives up more where
// a run would be left too short, and then that run goes whole.
pub fn cut_back(edit rows: List<Row>, surplus: Int, min_run: Int) {
  spec most = units_in(old rows) - surplus

  proved require min_run >= 1 and has_no_scraps(rows, min_run)
  claim keeps_all_it_can(rows, old rows, most, min_run) and units_in(rows) <= most

  var left = surplus
  while left > 0 {
    invariant keeps_all_it_can(rows, old rows, most, min_run) and units_in(rows) - left == most

    left -= cut_last_run(edit rows, left, min_run)
  }
}

// Returns how many units it gave up.
fn cut_last_run(edit rows: List<Row>, surplus: Int, min_run: Int) -> Int {
  proved require min_run >= 1 and has_no_scraps(rows, min_run) and surplus > 0
  claim result > 0 and units_in(rows) == units_in(old rows) - result
  claim keeps_all_it_can(rows, old rows, units_in(old rows) - surplus, min_run)

  edit runs = rows[rows.size - 1].runs
  size = runs[runs.size - 1].size
  if size - surplus >= min_run {
    runs[runs.size - 1].size -= surplus
    return surplus
  }

  _ = runs.pop()
  if runs.is_empty() { _ = rows.pop() }
  size
}

pub spec fn units_in(rows: [Row]) -> Int { rows.sum(row => row.runs.sum(run => run.size)) }

// No row is empty, and no run is too short.
pub spec fn has_no_scraps(rows: [Row], min_run: Int) -> Bool {
  every row in rows {
    not row.runs.is_empty() and every run in row.runs { run.size >= min_run }
  }
}

// The rest is the whole, with nothing changed but that some units may be missing from its end.
pub spec fn is_start_of(rest: [Row], whole: [Row]) -> Bool {
  rest.size <= whole.size and every i in 0..rest.size {
    rest[i].strip == whole[i].strip
      and starts_row(rest[i].runs, whole[i].runs)
      and if i < rest.size - 1 { rest[i].runs == whole[i].runs }
  }
}

spec fn starts_row(rest: [Run], whole: [Run]) -> Bool {
  rest.size <= whole.size and every i in 0..rest.size {
    rest[i].start == whole[i].start
      and rest[i].size <= whole[i].size
      and if i < rest.size - 1 { rest[i].size == whole[i].size }
  }
}

// The rest is a start of the whole, and has all of every other that holds no more than `most`.
pub spec fn keeps_all_it_can(rest: [Row], whole: [Row], most: Int, min_run: Int) -> Bool {
  is_start_of(rest, whole) and has_no_scraps(rest, min_run) and every other: [Row] {
    if is_start_of(other, whole) and has_no_scraps(other, min_run) and units_in(other) <= most {
      is_start_of(other, rest)
    }
  }
}
