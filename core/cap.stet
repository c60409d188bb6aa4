// Takes units off the end of a candidate that holds more than the caller's cap.

import ./grid { Row }

// Gives up at least `surplus` units, back from the end of the last row. It only gives up more where
// a run would be left too short, and then that run goes whole.
pub fn cut_back(edit rows: List<Row>, surplus: Int, min_run: Int) {
  var left = surplus
  while left > 0 { left -= cut_last_run(edit rows, left, min_run) }
}

// Returns how many units it gave up.
fn cut_last_run(edit rows: List<Row>, surplus: Int, min_run: Int) -> Int {
  edit runs = rows[rows.size - 1].runs
  size = runs[runs.size - 1].size
  if size - surplus >= min_run {
    runs[runs.size - 1].size -= surplus
    return surplus
  }

  _ = runs.pop()
  if runs.is_empty() { _ = rows.pop() }
  size
}
