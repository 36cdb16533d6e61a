// Lemmas about the arithmetic of shares.
part of projection

// Cutting a quotient off at 18 decimals doesn't change the whole number that it's nearest to.
proof fn decimals_round_alike(top: Int, bottom: Int) {
  require top >= 0, bottom > 0

  claim (top * one / bottom + one / 2) / one == (2 * top + bottom) / (2 * bottom)
}

// While the open delay has brought nothing, it's the delays that have ended that set a projection.
pub proof fn ended_delays_decide(
  outlook: Outlook,
  delay: Int,
  count: Int,
  factors: [GrowthFactor],
  least: Evidence,
) {
  require 0 <= delay < factors.size, is_outlook(outlook, delay + 1, count, count, factors, least)

  claim if final_at_end(delay, count, factors, least) is some(final) {
    outlook is :projected(made) and made.final == final
  } else {
    outlook is :withheld(_)
  }

  if has_history(factors, delay, least) and count > 0 {
    one_more_factor_scales_more(count, share_by(factors, delay + 1), factors[delay])
  }
}

proof fn one_more_factor_scales_more(count: Int, share: Fraction, factor: GrowthFactor) {
  spec smaller = Fraction {
    earlier: share.earlier * factor.earlier,
    later: share.later * factor.later,
  }

  spec total = scaled(count, share)

  require count > 0, 0 < share.earlier <= share.later, factor.earlier > 0

  claim total <= scaled(count, smaller)
}

proof fn part_fits_rounded_total(count: F64, total: F64, rounded: F64) {
  require 1.0 <= count <= total <= 1e19, 1.0 <= rounded <= 1e19
  require (total - rounded).abs() <= 0.5 + 1e-14 * rounded

  claim (count / total * rounded - count).abs() <= 0.5 + 1e-12 * count
}

pub proof fn shares_give_outlook(
  given: Outlook,
  row: Row,
  shares: [Share?],
  own: [GrowthFactor],
  overall: [GrowthFactor],
  least: Evidence,
) {
  require 1 <= row.counts.size <= shares.size, row.counts.sum() <= Int.max_value()
  require are_shares(shares, own, overall, least), identical(given, outlook(row, shares, least))

  claim is_outlook_of(given, row, own, overall, least)
}

// Where a place has its own evidence, the overall factors make no difference.
pub proof fn own_factors_suffice(
  own: [GrowthFactor],
  overall: [GrowthFactor],
  delay: Int,
  least: Evidence,
) {
  require delay >= 0, has_history(own, delay, least)
  decreases own.size - delay

  claim has_history(chosen(own, overall, least), delay, least)
  claim share_by(chosen(own, overall, least), delay) == share_by(own, delay)

  if delay < own.size { own_factors_suffice(own, overall, delay + 1, least) }
}
