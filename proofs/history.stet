// Lemmas about sums of reports.
part of history

pub proof fn total_splits(entries: [Entry], from: Int, middle: Int, to: Int, delay: Int) {
  require from <= middle <= to

  claim total_by(entries, from, to, delay)
    == total_by(entries, from, middle, delay) + total_by(entries, middle, to, delay)
}

// Nothing has been reported in a period after `now`.
pub proof fn future_is_empty(entries: [Entry], now: Int) {
  require is_well_formed(entries, now)

  claim every period: Int {
    every delay: Int {
      period + delay <= now or count_at(entries, period, delay) == 0
    }
  }
}

proof fn one_more_delay(entries: [Entry], period: Int, delay: Int) {
  claim count_by(entries, period, delay)
    == count_by(entries, period, delay - 1) + count_at(entries, period, delay)
}

// Whatever was withdrawn, a period's count never falls from one delay to a later one.
pub proof fn counts_grow(entries: [Entry], now: Int, period: Int, delay: Int, later: Int) {
  require is_well_formed(entries, now), delay <= later
  decreases later + 1

  claim 0 <= count_by(entries, period, delay) <= count_by(entries, period, later)

  if later >= 0 {
    counts_grow(entries, now, period, min(delay, later - 1), later - 1)
    one_more_delay(entries, period, later)
  }
}

pub proof fn stays_well_formed(entries: [Entry], entry: Entry) {
  spec report = entry.report

  require is_well_formed(entries, entry.added), report.happened <= report.reported <= entry.added
  require report.count >= 0
    or count_at(entries, report.happened, report.delay()) + report.count >= 0

  claim is_well_formed(entries + [entry], entry.added)
}

// A row's running total is what was reported by each delay.
pub proof fn counts_add_up(entries: [Entry], now: Int, counts: [Int], period: Int, delay: Int) {
  require is_well_formed(entries, now), -1 <= delay < counts.size
  require every at, count in counts { count == count_at(entries, period, at) }
  decreases delay + 1

  claim counts[..delay + 1].sum() == count_by(entries, period, delay)

  if delay >= 0 { counts_add_up(entries, now, counts, period, delay - 1) }
}

pub proof fn row_is_exact(entries: [Entry], rows: [Row], now: Int, age: Int, longest: Int) {
  require is_well_formed(entries, now), triangle.is_triangle(rows), fills(entries, rows, now)
  require 0 <= age < rows.size, age <= longest

  claim every delay in 0..=age {
    rows[age].counts[..delay + 1].sum() == count_by(entries, now - age, delay)
  }

  claim rows[age].counts.sum() == count_by(entries, now - age, longest)

  counts_add_up(entries, now, rows[age].counts, now - age, age)
}

// Whether the periods from `from` on have no count that was reported in time.
pub spec fn is_empty_from(entries: [Entry], from: Int, longest: Int) -> Bool {
  every period: Int {
    every delay in 0..=longest { period < from or count_by(entries, period, delay) == 0 }
  }
}

// Rows of zeros are right for any of those periods.
pub proof fn empty_fills(
  entries: [Entry],
  rows: [Row],
  now: Int,
  from: Int,
  later: Int,
  longest: Int,
) {
  require is_well_formed(entries, now), is_empty_from(entries, from, longest)
  require rows.size <= min(later - from, longest) + 1
  require triangle.is_triangle(rows), rows.sum(row => row.counts.sum()) == 0

  claim fills(entries, rows, later)

  prove every age, row in rows {
    every delay, count in row.counts { count == count_at(entries, later - age, delay) }
  } by {
    one_more_delay(entries, later - age, delay)
  }
}

pub proof fn one_more_period(entries: [Entry], from: Int, to: Int, delay: Int, basis: Basis) {
  require from <= to

  claim total_by(entries, from, to + 1, delay)
    == total_by(entries, from, to, delay) + count_by(entries, to, delay)
  claim later_by(entries, from, to + 1, delay, basis)
    == later_by(entries, from, to, delay, basis) + match basis {
      :started => grown_to(entries, to, delay)
      :every_period => count_by(entries, to, delay + 1)
    }

  claim periods_by(entries, from, to + 1, delay)
    == periods_by(entries, from, to, delay) + (if count_by(entries, to, delay) > 0 { 1 } else { 0 })
}

pub proof fn settling_keeps_folded(
  after: Folded,
  before: Folded,
  entries: [Entry],
  first: Int,
  period: Int,
  counts: [triangle.Count],
) {
  require first <= period,
    is_folded(before, entries, first, period),
    after.has_added(before, counts)
  require every delay in 0..counts.size {
    counts[..delay + 1].sum() == count_by(entries, period, delay)
  }

  claim is_folded(after, entries, first, period + 1)

  // Each of a factor's sums gains just what that period had.
  prove every basis: Basis {
    every delay, factor in after.on(basis) {
      is_learned(factor, entries, first, period + 1, delay, basis)
    }
  } by {
    one_more_period(entries, first, period, delay, basis)
  }
}

// A report that's too late, or for another period, changes nothing about those in `from..to`.
pub proof fn keeps_settled(entries: [Entry], entry: Entry, from: Int, to: Int, longest: Int) {
  require entry.report.delay() > longest or not (from <= entry.report.happened < to)

  claim every delay in 0..=longest {
    total_by(entries + [entry], from, to, delay) == total_by(entries, from, to, delay)
  }

  claim every delay in 0..=longest {
    periods_by(entries + [entry], from, to, delay) == periods_by(entries, from, to, delay)
  } by {
    count_same(
      range_list(from, to),
      period => count_by(entries + [entry], period, delay) > 0,
      period => count_by(entries, period, delay) > 0,
    )
  }

  claim every delay in 0..longest {
    later_by(entries + [entry], from, to, delay, :started)
      == later_by(entries, from, to, delay, :started)
  } by {
    sum_same(
      range_list(from, to),
      period => grown_to(entries + [entry], period, delay),
      period => grown_to(entries, period, delay),
    )
  }
}

pub proof fn empty_periods_teach_nothing(
  entries: [Entry],
  first: Int,
  from: Int,
  to: Int,
  longest: Int,
) {
  require first <= from <= to, is_empty_from(entries, from, longest)
  decreases to - from

  claim every delay in 0..=longest {
    total_by(entries, first, to, delay) == total_by(entries, first, from, delay)
      and periods_by(entries, first, to, delay) == periods_by(entries, first, from, delay)
      and later_by(entries, first, to, delay, :started)
        == later_by(entries, first, from, delay, :started)
  } by {
    if from < to {
      empty_periods_teach_nothing(entries, first, from, to - 1, longest)
      one_more_period(entries, first, to - 1, delay, :started)
    }
  }
}

// The rows younger than `ages` that have shown both delays are the periods from the oldest of them
// to the last one whose delay `delay + 1` has ended.
proof fn rows_add_up(
  entries: [Entry],
  rows: [Row],
  first: Int,
  now: Int,
  delay: Int,
  ages: Int,
  basis: Basis,
) {
  spec young = rows[..ages]
  spec to = now - delay - 1
  spec from = min(now - ages + 1, to)

  require is_well_formed(entries, now), triangle.is_triangle(rows), fills(entries, rows, now)
  require 0 <= ages <= rows.size, delay >= 0, first <= now - ages + 1
  decreases ages

  claim young.sum(row => growth.shown(row, delay, delay + 1))
    == total_by(entries, first, to, delay) - total_by(entries, first, from, delay)
  claim young.sum(row => growth.shown_later(row, delay, basis))
    == later_by(entries, first, to, delay, basis) - later_by(entries, first, from, delay, basis)
  claim young.count(row => growth.shown(row, delay, delay + 1) > 0)
    == periods_by(entries, first, to, delay) - periods_by(entries, first, from, delay)

  if ages > 0 {
    rows_add_up(entries, rows, first, now, delay, ages - 1, basis)
    row_is_exact(entries, rows, now, ages - 1, ages - 1)
    one_more_period(entries, first, now - ages + 1, delay, basis)
  }
}

// The settled periods and the rows together are all of the periods that are old enough.
proof fn rows_complete_factor(
  factor: GrowthFactor,
  folded: GrowthFactor,
  entries: [Entry],
  rows: [Row],
  first: Int,
  now: Int,
  delay: Int,
  basis: Basis,
) {
  spec oldest = now - rows.size + 1

  require is_well_formed(entries, now), triangle.is_triangle(rows), fills(entries, rows, now)
  require delay >= 0, first <= oldest, oldest == first or delay + 1 < rows.size
  require is_learned(folded, entries, first, oldest, delay, basis),
    growth.adds_rows(factor, folded, rows, delay, basis)

  claim is_learned(factor, entries, first, now - delay - 1, delay, basis)

  rows_add_up(entries, rows, first, now, delay, rows.size, basis)
}

proof fn learned_factors_are_unique(
  learned: [GrowthFactor],
  entries: [Entry],
  first: Int,
  now: Int,
  basis: Basis,
) {
  require every delay, factor in learned {
    is_learned(factor, entries, first, now - delay - 1, delay, basis)
  }

  claim learned == factors(entries, first, now, learned.size, basis)
}

// If each period grew less steeply than `later` over `earlier`, then so did their total.
proof fn total_is_less_steep(
  entries: [Entry],
  now: Int,
  from: Int,
  to: Int,
  delay: Int,
  earlier: Int,
  later: Int,
) {
  spec before = total_by(entries, from, to, delay)
  spec after = later_by(entries, from, to, delay, :started)

  require is_well_formed(entries, now)
  require every period in from..to {
    count_by(entries, period, delay) <= 0
      or earlier * count_by(entries, period, delay + 1) < later * count_by(entries, period, delay)
  }

  decreases to - from

  claim (before == 0 and after == 0) or earlier * after < later * before

  if from < to {
    total_is_less_steep(entries, now, from, to - 1, delay, earlier, later)
    counts_grow(entries, now, to - 1, delay, delay)
    one_more_period(entries, from, to - 1, delay, :started)
  }
}

// A total can't grow more steeply than all of its periods, or it would be steeper than itself.
pub proof fn some_period_is_as_steep(
  factor: GrowthFactor,
  entries: [Entry],
  now: Int,
  from: Int,
  to: Int,
  delay: Int,
) {
  require is_well_formed(entries, now), is_learned(factor, entries, from, to, delay, :started)

  claim is_no_steeper(factor, entries, from, to, delay)

  if not is_no_steeper(factor, entries, from, to, delay) {
    total_is_less_steep(entries, now, from, to, delay, factor.earlier, factor.later)
  }
}

// The two bases agree on periods that start at once.
pub proof fn none_is_left_out(
  entries: [Entry],
  now: Int,
  from: Int,
  to: Int,
  delay: Int,
  longest: Int,
) {
  require is_well_formed(entries, now), 0 <= delay < longest, to <= now
  decreases to - from

  claim if start_at_once(entries, from, now, longest) {
    later_by(entries, from, to, delay, :started)
      == later_by(entries, from, to, delay, :every_period)
  }

  if from < to {
    none_is_left_out(entries, now, from, to - 1, delay, longest)
    counts_grow(entries, now, to - 1, 0, delay)
    counts_grow(entries, now, to - 1, delay + 1, longest)
    one_more_period(entries, from, to - 1, delay, :started)
  }
}

pub proof fn order_is_ignored(
  entries: [Entry],
  reports: [Report],
  in_order: [Report],
  now: Int,
  period: Int,
  delay: Int,
) {
  require is_permutation(in_order, reports)

  claim count_by(entries + as_if_live(in_order, now), period, delay)
    == count_by(entries, period, delay) + reports.sum(report => report.count_by(period, delay))
}

pub proof fn same_counts_give_same_factors(
  a: [Entry],
  b: [Entry],
  first: Int,
  now: Int,
  longest: Int,
  basis: Basis,
) {
  require have_same_counts(a, b, first, now, longest)

  claim factors(a, first, now, longest, basis) == factors(b, first, now, longest, basis)

  prove every delay in 0..longest {
    factor_from(a, first, now - delay - 1, delay, basis)
      == factor_from(b, first, now - delay - 1, delay, basis)
  } by {
    same_counts_give_same_sums(a, b, first, now - delay - 1, delay, basis)
  }
}

proof fn same_counts_give_same_sums(
  a: [Entry],
  b: [Entry],
  from: Int,
  to: Int,
  delay: Int,
  basis: Basis,
) {
  require delay >= 0, have_same_counts(a, b, from, to, delay + 1)
  decreases to - from

  claim total_by(a, from, to, delay) == total_by(b, from, to, delay)
  claim later_by(a, from, to, delay, basis) == later_by(b, from, to, delay, basis)
  claim periods_by(a, from, to, delay) == periods_by(b, from, to, delay)

  if from < to {
    same_counts_give_same_sums(a, b, from, to - 1, delay, basis)
    one_more_period(a, from, to - 1, delay, basis)
    one_more_period(b, from, to - 1, delay, basis)
  }
}

pub proof fn folded_are_unique(a: Folded, b: Folded, entries: [Entry], from: Int, to: Int) {
  require a.has_delays(b.started.size), b.has_delays(b.started.size)
  require is_folded(a, entries, from, to), is_folded(b, entries, from, to)

  claim a == b
}
