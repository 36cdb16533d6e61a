// The counts of recent periods, by delay.

import ./scoring { Forecast }

pub type Count = Int where it >= 0

// One period.
pub data Row {
  // Indexed by delay. The last is for the delay that's still being reported.
  counts: List<Count> = [0],
  // Kept until the period settles, when they can be scored.
  forecasts: List<Forecast> = [],
}

pub fn Row.total(self) -> Count {
  proved require @counts.sum() <= Int.max_value()

  @counts.sum()
}

// Rows are indexed by age, and each has a count for every delay that it has reached. Its
// forecasts are from delays that have ended.
pub spec fn is_triangle(rows: [Row]) -> Bool {
  every age, row in rows {
    row.counts.size == age + 1 and every forecast in row.forecasts { forecast.delay < age }
  }
}

// Moves every row on to its next delay, and adds a row for the new period.
pub fn open_period(edit rows: List<Row>) {
  claim rows.size == old rows.size + 1 and rows[0] == Row {}
  claim every age, row in old rows {
    rows[age + 1].counts == row.counts + [0] and rows[age + 1].forecasts == row.forecasts
  }

  claim rows.sum(row => row.counts.sum()) == (old rows).sum(row => row.counts.sum())

  for edit row in rows { row.counts.push(0) }
  rows.insert(0, Row {})
}

// Adds rows of zeros at the old end, until there's one of this age.
pub fn extend_to(edit rows: List<Row>, age: Size) {
  proved require is_triangle(rows)

  claim rows.size == max(old rows.size, age + 1) and is_triangle(rows)
  claim rows.sum(row => row.counts.sum()) == (old rows).sum(row => row.counts.sum())
  claim every at, row in rows {
    if at < old rows.size { row == (old rows)[at] } else { row.forecasts == [] }
  }

  claim terminates

  while rows.size <= age { rows.push(Row { counts: List.filled(rows.size + 1, 0) }) }
}
