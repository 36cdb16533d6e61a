// The counts of recent periods, by delay.

pub type Count = Int where it >= 0

// One period's counts, indexed by delay. The last is for the delay that's still being reported.
pub data Row { counts: List<Count> = [0] }

pub fn Row.total(self) -> Count {
  proved require @counts.sum() <= Int.max_value()

  @counts.sum()
}

// Rows are indexed by age, and each has a count for every delay that it has reached.
pub spec fn is_triangle(rows: [Row]) -> Bool {
  every age, row in rows { row.counts.size == age + 1 }
}

// Moves every row on to its next delay, and adds a row for the new period.
pub fn open_period(edit rows: List<Row>) {
  claim rows.size == old rows.size + 1 and rows[0] == Row {}
  claim every age, row in old rows { rows[age + 1].counts == row.counts + [0] }
  claim rows.sum(row => row.counts.sum()) == (old rows).sum(row => row.counts.sum())

  for edit row in rows { row.counts.push(0) }
  rows.insert(0, Row {})
}
