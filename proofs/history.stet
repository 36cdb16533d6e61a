// Lemmas about sums of reports.
part of history

pub proof fn total_splits(entries: [Entry], from: Int, middle: Int, to: Int, delay: Int) {
  require from <= middle <= to

  claim total_by(entries, from, to, delay)
    == total_by(entries, from, middle, delay) + total_by(entries, middle, to, delay)
}

// Nothing has been reported in a period after `now`.
pub proof fn future_is_empty(entries: [Entry], now: Int) {
  require is_well_formed(entries, now)

  claim every period: Int {
    every delay: Int {
      period + delay <= now or count_at(entries, period, delay) == 0
    }
  }
}

proof fn count_grows(entries: [Entry], period: Int, delay: Int) {
  claim count_by(entries, period, delay)
    == count_by(entries, period, delay - 1) + count_at(entries, period, delay)
}

// A row's running total is what was reported by each delay.
pub proof fn counts_add_up(entries: [Entry], now: Int, counts: [Int], period: Int, delay: Int) {
  require is_well_formed(entries, now), -1 <= delay < counts.size
  require every at, count in counts { count == count_at(entries, period, at) }
  decreases delay + 1

  claim counts[..delay + 1].sum() == count_by(entries, period, delay)

  if delay >= 0 {
    counts_add_up(entries, now, counts, period, delay - 1)
    count_grows(entries, period, delay)
  }
}

pub proof fn row_is_exact(entries: [Entry], rows: [Row], now: Int, age: Int, longest: Int) {
  require is_well_formed(entries, now), triangle.is_triangle(rows), fills(entries, rows, now)
  require 0 <= age < rows.size, age <= longest

  claim every delay in 0..=age {
    rows[age].counts[..delay + 1].sum() == count_by(entries, now - age, delay)
  } by {
    counts_add_up(entries, now, rows[age].counts, now - age, delay)
  }

  claim rows[age].counts.sum() == count_by(entries, now - age, longest)

  counts_add_up(entries, now, rows[age].counts, now - age, age)
  prove count_by(entries, now - age, age) == count_by(entries, now - age, longest)
}

// If a total is 0, so is each part of it.
pub proof fn stays_empty(entries: [Entry], now: Int, from: Int, longest: Int) {
  require is_well_formed(entries, now), total_by(entries, from, now + 1, longest) == 0

  claim every entry in entries {
    entry.report.happened < from or entry.report.delay() > longest or entry.report.count == 0
  }
}
