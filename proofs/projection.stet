// Lemmas about the arithmetic of shares.
part of projection

// A share is never over the exact one, and each factor takes at most one unit off it.
proof fn share_is_near_exact(factors: [GrowthFactor], least: Evidence, delay: Int) {
  spec share = share_by(factors, delay)
  spec earlier = earlier_product(factors, delay)
  spec later = later_product(factors, delay)

  require 0 <= delay <= factors.size, has_history(factors, delay, least)
  decreases factors.size - delay

  claim earlier > 0 and later > 0
  claim share * later <= whole * earlier <= (share + factors.size - delay) * later

  if delay < factors.size {
    share_is_near_exact(factors, least, delay + 1)
    one_more_factor(
      share_by(factors, delay + 1),
      earlier_product(factors, delay + 1),
      later_product(factors, delay + 1),
      factors.size - delay - 1,
      factors[delay],
    )
  }
}

proof fn one_more_factor(share: Int, earlier: Int, later: Int, lost: Int, factor: GrowthFactor) {
  spec next = share * factor.earlier / factor.later

  require share >= 0, earlier > 0, later > 0, lost >= 0, factor.earlier > 0
  require share * later <= whole * earlier <= (share + lost) * later

  claim next * (factor.later * later) <= whole * (factor.earlier * earlier)
  claim whole * (factor.earlier * earlier) <= (next + lost + 1) * (factor.later * later)

  mul_monotonic(next * factor.later, share * factor.earlier, later)
  mul_monotonic(whole * earlier, (share + lost) * later, factor.earlier)
}

proof fn scaled_is_near_exact(
  count: Int,
  share: Int,
  earlier: Int,
  later: Int,
  lost: Int,
  growth: Int,
) {
  spec total = scaled(count, share)

  require count > 0, share >= 0, earlier > 0, later > 0, lost > 0, growth > 0
  require share * later <= whole * earlier <= (share + lost) * later
  require later <= growth * earlier, count * growth * growth * lost <= whole / 10

  claim fits(count, share)
  claim (total * earlier - count * later).abs() <= earlier

  // The share is so large that what it lost adds under a half to the total.
  mul_monotonic(later, growth * earlier, share + lost)
  prove 2 * count * growth * lost <= share
  mul_monotonic(later, growth * earlier, 2 * count * lost)

  // Rounding to a whole count moves it by at most another half.
  prove share > 0 and 2 * count * whole - share <= 2 * total * share <= 2 * count * whole + share
  mul_monotonic(2 * total * share, 2 * count * whole + share, earlier)
  mul_monotonic(whole * earlier, (share + lost) * later, count)
}

// While the open delay has brought nothing, it's the delays that have ended that set a projection.
pub proof fn ended_delays_decide(
  outlook: Outlook,
  delay: Int,
  count: Int,
  factors: [GrowthFactor],
  least: Evidence,
) {
  spec share = share_by(factors, delay)
  spec next = share_by(factors, delay + 1)

  require 0 <= delay < factors.size, is_outlook(outlook, delay + 1, count, count, factors, least)

  claim if final_at_end(delay, count, factors, least) is some(final) {
    outlook is :projected(made) and made.final == final
  } else {
    outlook is :withheld(_)
  }

  mul_monotonic(factors[delay].earlier, factors[delay].later, next)
  prove share <= next
  if share > 0 and count > 0 { larger_share_scales_less(count, share, next) }
}

proof fn larger_share_scales_less(count: Int, share: Int, larger: Int) {
  require count > 0, 0 < share <= larger

  claim scaled(count, larger) <= scaled(count, share)
}

// Each of the two ways to project a period has its own completeness, and the smaller of those goes
// with the larger final count.
proof fn completeness_fits(
  ended: Positive,
  ended_share: Share,
  from_ended: Count,
  observed: Positive,
  open_share: Share,
  from_observed: Count,
) {
  spec ended_part = fraction(ended_share) * (F64(observed) / F64(ended))
  spec open_part = fraction(open_share)

  require fits(ended, ended_share), from_ended == scaled(ended, ended_share)
  require fits(observed, open_share), from_observed == scaled(observed, open_share)
  require ended <= from_ended, ended <= observed <= from_observed

  claim is_completeness(min(ended_part, open_part), observed, max(from_ended, from_observed)) by {
    cases from_ended <= from_observed
  }

  share_undoes_scaling(ended, ended_share, from_ended, fraction(ended_share))
  share_undoes_scaling(observed, open_share, from_observed, open_part)
  part_grows_with_count(F64(ended), F64(observed), F64(from_ended), fraction(ended_share))
  if from_ended <= from_observed {
    smaller_part_fits(F64(observed), F64(from_ended), ended_part, F64(from_observed), open_part)
  } else {
    smaller_part_fits(F64(observed), F64(from_observed), open_part, F64(from_ended), ended_part)
  }
}

// Whether `part` is `count` over a total that was then rounded. `slack` allows for floats.
spec fn is_part(part: F64, count: F64, total: F64, slack: F64) -> Bool {
  1.0 <= count <= 1e19
    and 1.0 <= total <= 1e19
    and 1e-20 <= part <= 1e20
    and (part * total - count).abs() <= 0.5 * part + slack * count
}

proof fn share_undoes_scaling(count: Positive, share: Share, total: Count, part: F64) {
  require share > 0, total == scaled(count, share), count <= total <= Int.max_value()
  require 0.0 <= part <= 1.0, is_near(part, share)

  claim part >= 1e-19 and is_part(part, F64(count), F64(total), 1e-14)

  prove 2 * count * whole - share <= 2 * total * share <= 2 * count * whole + share
}

proof fn part_grows_with_count(count: F64, more: F64, total: F64, part: F64) {
  require is_part(part, count, total, 1e-14), 1e-19 <= part <= 1.0, count <= more <= 1e19

  claim is_part(part * (more / count), more, total, 1e-13)
}

proof fn smaller_part_fits(count: F64, low: F64, low_part: F64, high: F64, high_part: F64) {
  spec part = min(low_part, high_part)

  require is_part(low_part, count, low, 1e-13), is_part(high_part, count, high, 1e-13)
  require low <= high, part <= 1.0

  claim (part * high - count).abs() <= 0.5 + 1e-12 * count by { cases low_part <= high_part }
}
