// Turns a period's count so far into a final count, by the chain-ladder method: multiply it by the
// growth factor of each delay that's still to come.

part proofs/projection

import ./growth { GrowthFactor }
import ./triangle { Count, Row }

pub type Positive = Int where it >= 1

// The least evidence that a projection may rest on.
pub data Evidence {
  periods: Positive = 3,   // Each growth factor that it uses needs this many periods behind it,
  count: Positive = 10,    // and this count between them, at its earlier delay.
  observed: Positive = 1,  // The period itself needs this count, from delays that have ended.
}

pub data Projection {
  final: Count,           // The observed count plus `still_expected`.
  still_expected: Count,  // This is rounded to the nearest whole count.
  completeness: F64,      // The share that has likely arrived, from 0 to 1, before that rounding.
}

// Why a period has no projection.
pub type Reason =
  | in_progress         // The period itself hasn't ended.
  | too_little_history  // A growth factor that it needs has too little evidence.
  | too_few_reports     // Its own count is too small to scale up.
  | too_large           // Its final count wouldn't fit in an Int, or its share is 0 to 18 places.

pub type Outlook = projected(Projection) | withheld(Reason)

// A share of a final count, to 18 places. Floats would drop the low digits of a large count.
const whole = 1_000_000_000_000_000_000
pub type Share = Int where 0 <= it <= whole

pub fn fraction(share: Share) -> F64 {
  claim 0.0 <= result <= 1.0 and is_near(result, share)

  F64(share) / F64(whole)
}

// Returns the share of a final count that has usually arrived by the end of each delay, up to and
// including the longest. It's none if a factor from that delay on has too little evidence.
pub fn usual_shares(factors: [GrowthFactor], least: Evidence) -> List<Share?> {
  claim result.size == factors.size + 1 and result[factors.size] == whole
  claim every delay, share in result { (share is not none) == has_history(factors, delay, least) }
  claim every delay, share in result {
    if share is some(known) { known == share_by(factors, delay) }
  }

  var shares = List<Share?>.filled(factors.size + 1, none), share: Share = whole
  shares[factors.size] = share
  for delay, factor in reverse factors {
    invariant share == share_by(factors, delay)

    if factor.periods < least.periods or factor.earlier < least.count { break }

    share = share.mul_div(factor.earlier, factor.later, :floor) else never
    shares[delay] = share
  }

  shares
}

// `shares` comes from `usual_shares`.
pub fn outlook(row: Row, shares: [Share?], least: Evidence) -> Outlook {
  spec open = row.counts.size - 1

  proved require 0 <= open < shares.size and row.counts.sum() <= Int.max_value()
  proved require open == 0 or shares[open - 1] is none or shares[open] is not none

  claim if result is :projected(projection) {
    projection.final >= row.counts.sum()
      and projection.final == row.counts.sum() + projection.still_expected
  }

  claim if result is :projected(projection) { 0.0 <= projection.completeness <= 1.0 }
  claim if result is :projected(projection) {
    is_completeness(projection.completeness, row.counts.sum(), projection.final)
  }

  claim if result is :projected(_) | :withheld(:too_large) {
    shares[open - 1] is some(ended_share)
      and shares[open] is some(open_share)
      and is_scaled(result, row.counts[..open].sum(), ended_share, row.counts.sum(), open_share)
  }

  claim (result is :withheld(:in_progress)) == (open == 0)
  claim (result is :withheld(:too_little_history)) == (open > 0 and shares[open - 1] is none)
  claim (result is :projected(_) | :withheld(:too_large))
    == (open > 0
      and shares[open - 1] is not none
      and shares[open] is not none
      and row.counts[..open].sum() >= least.observed)

  age = row.counts.size - 1
  if age == 0 { return :withheld(:in_progress) }
  ended_share = shares[age - 1] else return :withheld(:too_little_history)
  open_share = shares[age] else never
  ended = row.counts[..age].sum()
  if ended < least.observed { return :withheld(:too_few_reports) }

  // The open delay is only partly reported. It can raise the projection, by bringing more than was
  // expected of all of it, but it's too soon for it to lower one.
  observed = ended + row.counts[age]
  from_ended = scale_up(ended, ended_share) else return :withheld(:too_large)
  from_observed = scale_up(observed, open_share) else return :withheld(:too_large)
  final = max(from_ended, from_observed)
  completeness = min(fraction(ended_share) * (F64(observed) / F64(ended)), fraction(open_share))
  proof completeness_fits(ended, ended_share, from_ended, observed, open_share, from_observed)
  :projected(Projection { final, still_expected: final - observed, completeness })
}

// Returns the total that `count` is that share of, or none if it's too large.
fn scale_up(count: Count, share: Share) -> Int? {
  claim if result is some(total) { total >= count and total == scaled(count, share) }
  claim (result is not none) == fits(count, share)

  count.mul_div(whole, share, :half_up)
}

// Whether a float is this share, in all but its last digits.
pub spec fn is_near(part: F64, share: Share) -> Bool {
  (part * 1e18 - F64(share)).abs() <= 1e-15 * F64(share)
}

// Whether `part` is `observed` over a final count that was then rounded, by up to a half.
pub spec fn is_completeness(part: F64, observed: Count, final: Count) -> Bool {
  (part * F64(final) - F64(observed)).abs() <= 0.5 + 1e-12 * F64(observed)
}

// Whether every factor from `delay` on has enough evidence.
pub spec fn has_history(factors: [GrowthFactor], delay: Int, least: Evidence) -> Bool {
  every at, factor in factors {
    at < delay or (factor.periods >= least.periods and factor.earlier >= least.count)
  }
}

// The share of a final count that has usually arrived by the end of `delay`, to 18 places.
pub spec fn share_by(factors: [GrowthFactor], delay: Int) -> Int {
  decreases factors.size - delay
  claim 0 <= result <= whole

  factor = factors.get(delay) else return whole
  if factor.later == 0 { 0 } else { share_by(factors, delay + 1) * factor.earlier / factor.later }
}

// The total that `count` is that share of, to the nearest whole number, with a half going up.
pub spec fn scaled(count: Int, share: Int) -> Int {
  if share <= 0 { 0 } else { (2 * count * whole + share) / (2 * share) }
}

pub spec fn fits(count: Int, share: Int) -> Bool {
  share > 0 and scaled(count, share) <= Int.max_value()
}

// Whether an outlook is the larger of two counts scaled up, or is withheld because one doesn't fit.
pub spec fn is_scaled(
  outlook: Outlook,
  ended: Int,
  ended_share: Int,
  observed: Int,
  open_share: Int,
) -> Bool {
  if fits(ended, ended_share) and fits(observed, open_share) {
    outlook is :projected(made)
      and made.final == max(scaled(ended, ended_share), scaled(observed, open_share))
  } else {
    outlook is :withheld(:too_large)
  }
}

// Whether an outlook is the right one for a period of this age. `ended` is its count from the
// delays that have ended, and `observed` is all of its count.
pub spec fn is_outlook(
  outlook: Outlook,
  age: Int,
  ended: Int,
  observed: Int,
  factors: [GrowthFactor],
  least: Evidence,
) -> Bool {
  if age == 0 { return outlook is :withheld(:in_progress) }
  if not has_history(factors, age - 1, least) { return outlook is :withheld(:too_little_history) }
  if ended < least.observed { return outlook is :withheld(:too_few_reports) }
  is_scaled(outlook, ended, share_by(factors, age - 1), observed, share_by(factors, age))
}

// What's projected for a count at the moment that `delay` ends, or none if it's withheld.
pub spec fn final_at_end(delay: Int, count: Int, factors: [GrowthFactor], least: Evidence) -> Int? {
  share = share_by(factors, delay)
  if has_history(factors, delay, least) and count >= least.observed and fits(count, share) {
    scaled(count, share)
  } else {
    none
  }
}

// The chain-ladder growth from the end of `delay` on is exactly `later_product / earlier_product`.
pub spec fn earlier_product(factors: [GrowthFactor], delay: Int) -> Int {
  decreases factors.size - delay
  claim result >= 0

  factor = factors.get(delay) else return 1
  factor.earlier * earlier_product(factors, delay + 1)
}

pub spec fn later_product(factors: [GrowthFactor], delay: Int) -> Int {
  decreases factors.size - delay
  claim result >= 0

  factor = factors.get(delay) else return 1
  factor.later * later_product(factors, delay + 1)
}

// Rounding the shares does no harm at everyday sizes. A count that's expected to grow at most
// `growth` times isn't too large, and is scaled up to within 1 of what exact fractions would give.
pub proof fn is_near_exact(
  factors: [GrowthFactor],
  least: Evidence,
  delay: Size,
  count: Positive,
  growth: Positive,
) {
  spec earlier = earlier_product(factors, delay)
  spec later = later_product(factors, delay)

  require delay <= factors.size, factors.size > 0, has_history(factors, delay, least)
  require later <= growth * earlier,
    count * growth * growth * factors.size <= 100_000_000_000_000_000

  claim fits(count, share_by(factors, delay))
  claim earlier > 0
    and (scaled(count, share_by(factors, delay)) * earlier - count * later).abs() <= earlier

  share_is_near_exact(factors, least, delay)
  scaled_is_near_exact(count, share_by(factors, delay), earlier, later, factors.size, growth)
}
