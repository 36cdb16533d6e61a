// Turns a period's count so far into a final count, by the chain-ladder method: multiply it by the
// growth factor of each delay that's still to come.

part proofs/projection

import big { Integer }
import ./amount { Amount, one }
import ./growth { GrowthFactor }
import ./triangle { Count, Row }

pub type Positive = Int where it >= 1

// The least evidence that a projection may rest on.
pub data Evidence {
  periods: Positive = 3,   // Each growth factor that it uses needs this many periods behind it,
  count: Positive = 10,    // and this count between them, at its earlier delay.
  observed: Positive = 1,  // The period itself needs this count, from delays that have ended.
}

fn Evidence.is_met_by(self, factor: GrowthFactor) -> Bool {
  factor.periods >= @periods and factor.earlier >= @count
}

pub data Projection {
  final: Count,           // The observed count plus `still_expected`.
  still_expected: Count,  // This is rounded to the nearest whole count.
  completeness: F64,      // The share that has likely arrived, from 0 to 1, before that rounding.
  borrowed: Size = 0,     // How many of its factors are overall ones, as its place lacks evidence.
}

// Why a period has no projection.
pub type Reason =
  | in_progress         // The period itself hasn't ended.
  | too_little_history  // A growth factor that it needs has too little evidence.
  | too_few_reports     // Its own count is too small to scale up.
  | too_large           // Its final count wouldn't fit in an Int.

pub type Outlook = projected(Projection) | withheld(Reason)

// A share of a final count, as an exact fraction. Any rounding would be scaled up with the count.
// `borrowed` counts the overall factors that went into it.
pub type Share { earlier: Integer, later: Integer, borrowed: Size = 0 }
  claim 0 < @earlier.value() <= @later.value()

pub fn Share.to_float(self) -> F64 {
  claim is_near(result, @value())

  Amount.quotient(@earlier, @later)?.to_float() else never
}

// Returns the share of a final count that these factors expect by the end of each delay, up to and
// including the longest. It borrows an overall factor wherever a place's own has too little
// evidence, and is none if both have too little at some delay from that one on.
pub fn shares_by_delay(
  own: [GrowthFactor],
  overall: [GrowthFactor],
  least: Evidence,
) -> List<Share?> {
  spec factors = chosen(own, overall, least)

  proved require own.size == overall.size

  claim are_shares(result, own, overall, least)

  var shares = List<Share?>.filled(own.size + 1, none)
  shares[own.size] = Share { earlier: Integer.from_int(1), later: Integer.from_int(1) }
  for delay in reverse 0..own.size {
    invariant shares.size == own.size + 1 and has_history(factors, delay, least)
    invariant every at, each in shares {
      if each is some(known) {
        at >= delay
          and known.value() == share_by(factors, at)
          and known.borrowed == lacking(own, at, least)
      } else {
        at < delay
      }
    }

    borrows = not least.is_met_by(own[delay])
    factor = if borrows { overall[delay] } else { own[delay] }
    prove factor == factors[delay]
    if not least.is_met_by(factor) { break }

    next = shares[delay + 1] else never
    share = Share {
      earlier: next.earlier.mul_int(factor.earlier),
      later: next.later.mul_int(factor.later),
      borrowed: next.borrowed + (if borrows { 1 } else { 0 }),
    }

    shares[delay] = share
  }

  shares
}

// Returns those shares as floats, with nothing else to borrow from.
pub fn usual_completeness(factors: [GrowthFactor], least: Evidence) -> List<F64?> {
  claim is_usual(result, factors, least)

  shares_by_delay(factors, factors, least).map(share => share.map(known => known.to_float()))
}

// `shares` comes from `shares_by_delay`.
pub fn outlook(row: Row, shares: [Share?], least: Evidence) -> Outlook {
  spec open = row.counts.size - 1

  proved require 0 <= open < shares.size and row.counts.sum() <= Int.max_value()
  proved require open == 0 or shares[open - 1] is none or shares[open] is not none

  claim if result is :projected(projection) {
    projection.final >= row.counts.sum()
      and projection.final == row.counts.sum() + projection.still_expected
  }

  claim if result is :projected(projection) { 0.0 <= projection.completeness <= 1.0 }
  claim if result is :projected(projection) {
    is_completeness(projection.completeness, row.counts.sum(), projection.final)
  }

  claim if result is :projected(_) | :withheld(:too_large) {
    shares[open - 1] is some(ended_share)
      and shares[open] is some(open_share)
      and is_scaled(
        result,
        row.counts[..open].sum(),
        ended_share.value(),
        row.counts.sum(),
        open_share.value(),
      )
  }

  claim (result is :withheld(:in_progress)) == (open == 0)
  claim (result is :withheld(:too_little_history)) == (open > 0 and shares[open - 1] is none)
  claim (result is :projected(_) | :withheld(:too_large))
    == (open > 0
      and shares[open - 1] is not none
      and shares[open] is not none
      and row.counts[..open].sum() >= least.observed)

  age = row.counts.size - 1
  if age == 0 { return :withheld(:in_progress) }
  ended_share = shares[age - 1] else return :withheld(:too_little_history)
  open_share = shares[age] else never
  ended = row.counts[..age].sum()
  if ended < least.observed { return :withheld(:too_few_reports) }

  // The open delay is only partly reported. It can raise the projection, by bringing more than was
  // expected of all of it, but it's too soon for it to lower one.
  observed = ended + row.counts[age]
  from_ended = scale_up(ended, ended_share) else return :withheld(:too_large)
  from_observed = scale_up(observed, open_share) else return :withheld(:too_large)
  total = if from_ended < from_observed { from_observed } else { from_ended }
  final = total.rounded() else return :withheld(:too_large)
  completeness = completeness_of(observed, total)
  borrowed = ended_share.borrowed
  :projected(Projection { final, still_expected: final - observed, completeness, borrowed })
}

// Returns the total that `count` is that share of, or none if it's too large.
fn scale_up(count: Count, share: Share) -> Amount? {
  claim if result is some(total) {
    total.units >= count and (total.digits() + one / 2) / one == scaled(count, share.value())
  } else {
    not fits(count, share.value())
  }

  proof decimals_round_alike(count * share.later.value(), share.earlier.value())
  Amount.quotient(share.later.mul_int(count), share.earlier)
}

// `total` hasn't been rounded to a whole count, which would distort the share of a small one.
fn completeness_of(observed: Positive, total: Amount) -> F64 {
  proved require observed <= total.units

  claim 0.0 <= result <= 1.0
  claim if total.rounded() is some(final) { is_completeness(result, observed, final) } by {
    if total.rounded() is some(final) {
      amount.float_is_near_rounded(total, final)
      part_fits_rounded_total(F64(observed), total.to_float(), F64(final))
    }
  }

  prove 1.0 <= F64(observed) <= F64(total.units) <= total.to_float() <= 1e19
  F64(observed) / total.to_float()
}

// A share as claims see it, which is `earlier` over `later`.
pub spec data Fraction { earlier: Int, later: Int }

pub spec fn Share.value(self) -> Fraction {
  Fraction { earlier: @earlier.value(), later: @later.value() }
}

// Whether a float is this share to 18 decimals, apart from its own rounding.
pub spec fn is_near(part: F64, share: Fraction) -> Bool {
  share.later > 0 and amount.is_near(part, share.earlier * one / share.later)
}

// Whether `part` is `observed` over a final count that was then rounded, by up to a half.
pub spec fn is_completeness(part: F64, observed: Count, final: Count) -> Bool {
  (part * F64(final) - F64(observed)).abs() <= 0.5 + 1e-12 * F64(observed)
}

pub spec fn has_evidence(factor: GrowthFactor, least: Evidence) -> Bool {
  factor.periods >= least.periods and factor.earlier >= least.count
}

// The factors that a place projects with, which are its own wherever they have enough evidence.
pub spec fn chosen(
  own: [GrowthFactor],
  overall: [GrowthFactor],
  least: Evidence,
) -> [GrowthFactor] {
  range_list(0, own.size)
    .map(delay => if own.get(delay) is some(factor) and has_evidence(factor, least) {
      factor
    } else {
      overall.get(delay) else GrowthFactor {}
    })
}

// How many of a place's factors from `delay` on have too little evidence.
pub spec fn lacking(own: [GrowthFactor], delay: Int, least: Evidence) -> Int {
  decreases own.size - delay
  claim 0 <= result <= max(own.size - delay, 0)
  claim if delay >= 0 { (result == 0) == has_history(own, delay, least) }

  factor = own.get(delay) else return 0
  lacking(own, delay + 1, least) + (if has_evidence(factor, least) { 0 } else { 1 })
}

// Whether these are a place's shares by delay, with none just where there's too little evidence.
pub spec fn are_shares(
  shares: [Share?],
  own: [GrowthFactor],
  overall: [GrowthFactor],
  least: Evidence,
) -> Bool {
  factors = chosen(own, overall, least)
  shares.size == own.size + 1
    and (every delay, share in shares { (share is not none) == has_history(factors, delay, least) })
    and every delay, share in shares {
      if share is some(known) {
        known.value() == share_by(factors, delay) and known.borrowed == lacking(own, delay, least)
      }
    }
}

// The same, for shares that are floats and borrow nothing.
pub spec fn is_usual(shares: [F64?], factors: [GrowthFactor], least: Evidence) -> Bool {
  shares.size == factors.size + 1 and every delay, share in shares {
    (share is not none) == has_history(factors, delay, least)
      and if share is some(known) { is_near(known, share_by(factors, delay)) }
  }
}

// Whether every factor from `delay` on has enough evidence.
pub spec fn has_history(factors: [GrowthFactor], delay: Int, least: Evidence) -> Bool {
  every at, factor in factors { at < delay or has_evidence(factor, least) }
}

// The share of a final count that these factors expect by the end of `delay`. It's 1 over the
// product of the factors from there on.
pub spec fn share_by(factors: [GrowthFactor], delay: Int) -> Fraction {
  decreases factors.size - delay
  claim 0 <= result.earlier <= result.later

  factor = factors.get(delay) else return Fraction { earlier: 1, later: 1 }
  next = share_by(factors, delay + 1)
  Fraction { earlier: next.earlier * factor.earlier, later: next.later * factor.later }
}

// The total that `count` is that share of, to the nearest whole number, with a half going up.
pub spec fn scaled(count: Int, share: Fraction) -> Int {
  if share.earlier <= 0 { return 0 }
  (2 * count * share.later + share.earlier) / (2 * share.earlier)
}

pub spec fn fits(count: Int, share: Fraction) -> Bool { scaled(count, share) <= Int.max_value() }

// Whether an outlook is the larger of two counts scaled up, or is withheld because one doesn't fit.
pub spec fn is_scaled(
  outlook: Outlook,
  ended: Int,
  ended_share: Fraction,
  observed: Int,
  open_share: Fraction,
) -> Bool {
  if fits(ended, ended_share) and fits(observed, open_share) {
    outlook is :projected(made)
      and made.final == max(scaled(ended, ended_share), scaled(observed, open_share))
  } else {
    outlook is :withheld(:too_large)
  }
}

// Whether an outlook is the right one for a period of this age. `ended` is its count from the
// delays that have ended, and `observed` is all of its count.
pub spec fn is_outlook(
  outlook: Outlook,
  age: Int,
  ended: Int,
  observed: Int,
  factors: [GrowthFactor],
  least: Evidence,
) -> Bool {
  if age == 0 { return outlook is :withheld(:in_progress) }
  if not has_history(factors, age - 1, least) { return outlook is :withheld(:too_little_history) }
  if ended < least.observed { return outlook is :withheld(:too_few_reports) }
  is_scaled(outlook, ended, share_by(factors, age - 1), observed, share_by(factors, age))
}

// Whether an outlook is the right one for a row, whose place has the factors `own`, and says how
// many it borrowed.
pub spec fn is_outlook_of(
  outlook: Outlook,
  row: Row,
  own: [GrowthFactor],
  overall: [GrowthFactor],
  least: Evidence,
) -> Bool {
  opaque

  age = row.counts.size - 1
  age >= 0
    and is_outlook(
      outlook,
      age,
      row.counts[..age].sum(),
      row.counts.sum(),
      chosen(own, overall, least),
      least,
    )
    and if outlook is :projected(made) {
      made.borrowed == lacking(own, age - 1, least)
        and made.final == row.counts.sum() + made.still_expected
        and 0.0 <= made.completeness <= 1.0
        and is_completeness(made.completeness, row.counts.sum(), made.final)
    }
}

// What's projected for a count at the moment that `delay` ends, or none if it's withheld.
pub spec fn final_at_end(delay: Int, count: Int, factors: [GrowthFactor], least: Evidence) -> Int? {
  share = share_by(factors, delay)
  if has_history(factors, delay, least) and count >= least.observed and fits(count, share) {
    scaled(count, share)
  } else {
    none
  }
}
