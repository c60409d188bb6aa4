// These share `laid` with layout.tests, since cap.stet is a part of that module.
import ../tests/shapes { box }
import ./edges { Strip }
import ./marks { Mark }
import ./runs { Run }

// Rows whose runs have these sizes. A run's place depends only on its position in the lists.
fn rows_of(sizes: [List<Int>]) -> List<Row> {
  List.filled_by(sizes.size, row => {
    runs =
      List.filled_by(sizes[row].size, at => Run { start: Mark(100 * at), size: sizes[row][at] })
    Row { strip: Strip { bottom: row, top: row + 1 }, runs }
  })
}

fn cut(surplus: Int, min_run: Int) -> List<Row> {
  var rows = rows_of([[3, 4], [2, 3]])
  cut_back(edit rows, surplus, min_run)
  rows
}

test "units go from the end of the last row, and an empty run or row goes with them" {
  expect cut(0, 1) == rows_of([[3, 4], [2, 3]])
  expect cut(2, 1) == rows_of([[3, 4], [2, 1]])
  expect cut(3, 1) == rows_of([[3, 4], [2]])
  expect cut(5, 1) == rows_of([[3, 4]])
  expect cut(11, 1) == rows_of([[1]])
}

test "a run that would be left too short goes whole" {
  expect cut(1, 2) == rows_of([[3, 4], [2, 2]])
  expect cut(2, 2) == rows_of([[3, 4], [2]])
  expect cut(4, 2) == rows_of([[3, 4]])
  expect cut(11, 2).is_empty()
}

test "the units that a cap leaves are the first ones, with their places and numbers" {
  whole = laid(Site { outline: box(0, 0, 14, 14) }, each((1, 0), (0, 1), (3, 1)))
  cap = each(1..=22)
  expect capped(whole, cap).units() == whole.units().first_items(cap)
}
