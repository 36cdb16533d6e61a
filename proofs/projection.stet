// Lemmas about the arithmetic of shares.
part of projection

// A share is never over the exact one, and each factor takes at most one unit off it.
proof fn share_is_near_exact(factors: [GrowthFactor], least: Evidence, delay: Int) {
  spec share = share_by(factors, delay)
  spec earlier = earlier_product(factors, delay)
  spec later = later_product(factors, delay)

  require 0 <= delay <= factors.size, has_history(factors, delay, least)
  decreases factors.size - delay

  claim earlier > 0 and later > 0
  claim share * later <= whole * earlier <= (share + factors.size - delay) * later

  if delay < factors.size {
    share_is_near_exact(factors, least, delay + 1)
    one_more_factor(
      share_by(factors, delay + 1),
      earlier_product(factors, delay + 1),
      later_product(factors, delay + 1),
      factors.size - delay - 1,
      factors[delay],
    )
  }
}

proof fn one_more_factor(share: Int, earlier: Int, later: Int, lost: Int, factor: GrowthFactor) {
  spec next = share * factor.earlier / factor.later

  require share >= 0, earlier > 0, later > 0, lost >= 0, factor.earlier > 0
  require share * later <= whole * earlier <= (share + lost) * later

  claim next * (factor.later * later) <= whole * (factor.earlier * earlier)
  claim whole * (factor.earlier * earlier) <= (next + lost + 1) * (factor.later * later)

  mul_monotonic(next * factor.later, share * factor.earlier, later)
  mul_monotonic(whole * earlier, (share + lost) * later, factor.earlier)
}

proof fn scaled_is_near_exact(
  count: Int,
  share: Int,
  earlier: Int,
  later: Int,
  lost: Int,
  growth: Int,
) {
  spec total = scaled(count, share)

  require count > 0, share >= 0, earlier > 0, later > 0, lost > 0, growth > 0
  require share * later <= whole * earlier <= (share + lost) * later
  require later <= growth * earlier, count * growth * growth * lost <= whole / 10

  claim fits(count, share)
  claim (total * earlier - count * later).abs() <= earlier

  // The share is so large that what it lost adds under a half to the total.
  mul_monotonic(later, growth * earlier, share + lost)
  mul_monotonic(1, count * growth, growth * lost)
  prove 2 * count * growth * lost <= share
  mul_monotonic(later, growth * earlier, 2 * count * lost)

  // Rounding to a whole count moves it by at most another half.
  prove share > 0 and 2 * count * whole - share <= 2 * total * share <= 2 * count * whole + share
  mul_monotonic(2 * total * share, 2 * count * whole + share, earlier)
  mul_monotonic(whole * earlier, (share + lost) * later, count)
}

// While the open delay has brought nothing, it's the delays that have ended that set a projection.
pub proof fn ended_delays_decide(
  outlook: Outlook,
  delay: Int,
  count: Int,
  factors: [GrowthFactor],
  least: Evidence,
) {
  spec share = share_by(factors, delay)
  spec next = share_by(factors, delay + 1)

  require 0 <= delay < factors.size, is_outlook(outlook, delay + 1, count, count, factors, least)

  claim if final_at_end(delay, count, factors, least) is some(final) {
    outlook is :projected(made) and made.final == final
  } else {
    outlook is :withheld(_)
  }

  mul_monotonic(factors[delay].earlier, factors[delay].later, next)
  prove share <= next
  if share > 0 and count > 0 { larger_share_scales_less(count, share, next) }
}

proof fn larger_share_scales_less(count: Int, share: Int, larger: Int) {
  require count > 0, 0 < share <= larger

  claim scaled(count, larger) <= scaled(count, share)
}
