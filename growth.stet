// Growth factors, which say how much a period's count usually grows from one delay to the next.

import ./triangle { Count, Row }

// Compares the same periods at two delays. The factor itself is `later` divided by `earlier`.
pub data GrowthFactor {
  earlier: Count = 0,  // Their total count by the end of one delay.
  later: Count = 0,    // Their total count by the end of the next.
  periods: Count = 0,  // How many of them had a count above 0 at the earlier delay.
} where periods <= earlier <= later

// Returns none if there's nothing at the earlier delay to compare with.
pub fn GrowthFactor.ratio(self) -> F64? {
  claim (result is none) == (@earlier == 0)
  claim if result is some(ratio) {
    (ratio * F64(@earlier) - F64(@later)).abs() <= 1e-14 * F64(@later)
  }

  if @earlier == 0 { none } else { F64(@later) / F64(@earlier) }
}

// Which periods a factor compares, of those that have finished both of its delays.
pub type Basis =
  | started       // Those that had a count above 0 by the earlier one, as any projected period has.
  | every_period  // Also those that had nothing by then, and so add only to `later`.

// The factors of settled periods alone, on each basis. Projections use the first, and the usual
// completeness uses the second.
pub data Folded { started: List<GrowthFactor>, every_period: List<GrowthFactor> }

pub fn Folded.new(longest_delay: Size) -> Folded {
  Folded {
    started: List.filled(longest_delay, GrowthFactor {}),
    every_period: List.filled(longest_delay, GrowthFactor {}),
  }
}

// Adds one period to the factors, which are indexed by their earlier delay. `counts` has just the
// delays that have ended, and a factor is left alone unless both of its delays are among them.
pub fn learn(edit factors: List<GrowthFactor>, counts: [Count], basis: Basis) {
  proved require counts.size <= factors.size + 1
  proved require every factor in factors { factor.later + counts.sum() <= Int.max_value() }

  claim factors.size == old factors.size
  claim every delay, factor in factors {
    is_sum(factor, (old factors)[delay], counts, delay, basis)
  }

  var so_far = counts.first() else return
  for next in 1..counts.size {
    invariant factors.size == old factors.size and so_far == counts[..next].sum()

    if so_far > 0 or basis is :every_period {
      factor = factors[next - 1]
      factors[next - 1] = GrowthFactor {
        earlier: factor.earlier + so_far,
        later: factor.later + so_far + counts[next],
        periods: factor.periods + (if so_far > 0 { 1 } else { 0 }),
      }
    }

    so_far += counts[next]
  }
}

pub spec fn Folded.on(self, basis: Basis) -> [GrowthFactor] {
  if basis is :started { @started } else { @every_period }
}

pub spec fn Folded.has_delays(self, longest: Int) -> Bool {
  @started.size == longest and @every_period.size == longest
}

// Whether it has this many delays, and no total above `most`.
pub spec fn Folded.is_within(self, longest: Int, most: Int) -> Bool {
  @has_delays(longest) and every basis: Basis {
    every factor in @on(basis) { factor.later <= most }
  }
}

// Whether it's `before` plus one settled period.
pub spec fn Folded.has_added(self, before: Folded, counts: [Count]) -> Bool {
  @has_delays(counts.size - 1) and before.has_delays(counts.size - 1) and every basis: Basis {
    every delay, factor in @on(basis) {
      is_sum(factor, before.on(basis)[delay], counts, delay, basis)
    }
  }
}

// Whether `factor` is `before` plus one period, if that period has shown both delays and is in
// the basis.
pub spec fn is_sum(
  factor: GrowthFactor,
  before: GrowthFactor,
  counts: [Count],
  delay: Int,
  basis: Basis,
) -> Bool {
  if 0 <= delay and delay + 2 <= counts.size and basis.includes(counts[..delay + 1].sum()) {
    factor.earlier == before.earlier + counts[..delay + 1].sum()
      and factor.later == before.later + counts[..delay + 2].sum()
      and factor.periods == before.periods + (if counts[..delay + 1].sum() > 0 { 1 } else { 0 })
  } else {
    factor == before
  }
}

// Whether `factor` is `before` plus just those rows of the basis for which `delay + 1` has ended.
pub spec fn adds_rows(
  factor: GrowthFactor,
  before: GrowthFactor,
  rows: [Row],
  delay: Int,
  basis: Basis,
) -> Bool {
  factor.earlier == before.earlier + rows.sum(row => shown(row, delay, delay + 1))
    and factor.later == before.later + rows.sum(row => shown_later(row, delay, basis))
    and factor.periods == before.periods + rows.count(row => shown(row, delay, delay + 1) > 0)
}

// Whether a period with this count at a factor's earlier delay is in the basis.
spec fn Basis.includes(self, earlier: Int) -> Bool { self is :every_period or earlier > 0 }

// What a row adds to the later total of the factor for `delay`.
pub spec fn shown_later(row: Row, delay: Int, basis: Basis) -> Int {
  if basis.includes(shown(row, delay, delay + 1)) { shown(row, delay + 1, delay + 1) } else { 0 }
}

// A row's count by the end of `delay`, or 0 if it's too young for the delay `needed` to have ended.
pub spec fn shown(row: Row, delay: Int, needed: Int) -> Int {
  age = row.counts.size - 1
  if 0 <= delay <= needed < age { row.counts[..delay + 1].sum() } else { 0 }
}
