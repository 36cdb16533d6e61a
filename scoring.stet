// Compares earlier projections with the final counts.

import ./triangle { Count }

// What was projected for a period as one of its delays ended.
pub data Forecast { delay: Size, observed: Count, projected: Count }

// Whether `after` is `before` with a forecast added, or just `before` if nothing was projected.
pub spec fn is_noted(
  after: [Forecast],
  before: [Forecast],
  delay: Int,
  observed: Int,
  projected: Int?,
) -> Bool {
  final = projected else return after == before
  after.last() is some(last)
    and after == before + [last]
    and last.delay == delay
    and last.observed == observed
    and last.projected == final
}

// Projections, unlike counts, can add up to more than an Int holds.
pub type Total = i128 where it >= 0

// How the projections that were made at one delay held up, over all settled periods.
pub data Score {
  periods: Size = 0,     // How many periods had a projection at this delay.
  observed: Total = 0,   // Their total count at the time.
  projected: Total = 0,  // The total that was projected for them.
  final: Total = 0,      // The total that they ended with.
  missed_by: Total = 0,  // The sum of the projections' errors, whether over or under.
  overcount: Total = 0,  // How far withdrawals left final counts below the counts at the time.
}

// Returns how far off the projections were, as a share of the final counts. Like the next two, it's
// none until a projection has been scored against a final count above 0.
pub fn Score.error(self) -> F64? {
  claim (result is none) == (@final == 0)

  @share_of_final(F64(@missed_by))
}

// Like `error`, but projections that were too high (positive) cancel those that were too low.
pub fn Score.bias(self) -> F64? {
  claim (result is none) == (@final == 0)

  @share_of_final(F64(@projected - @final))
}

// Returns what `error` would have been if the observed counts had been taken as final.
pub fn Score.error_without_projecting(self) -> F64? {
  claim (result is none) == (@final == 0)

  // The difference takes each overcount off once, where as a miss it should be added.
  @share_of_final(F64(@final - @observed) + 2.0 * F64(@overcount))
}

// Subtract totals before converting them, since two large ones that differ can be the same float.
fn Score.share_of_final(self, amount: F64) -> F64? {
  if @final == 0 { none } else { amount / F64(@final) }
}

// Adds a settled period's forecasts to the scores, which are indexed by delay.
pub fn record(edit scores: List<Score>, forecasts: [Forecast], final: Count) {
  proved require every forecast in forecasts { forecast.delay < scores.size }

  claim has_recorded(scores, old scores, forecasts, final)

  for forecast in forecasts {
    edit score = scores[forecast.delay]
    score.periods += 1
    score.observed += forecast.observed
    score.projected += forecast.projected
    score.final += final
    score.missed_by += (forecast.projected - final).abs()
    overcount = max(forecast.observed - final, 0)
    score.overcount += overcount
  }
}

// Whether `scores` is `before` plus one settled period's forecasts.
pub spec fn has_recorded(
  scores: [Score],
  before: [Score],
  forecasts: [Forecast],
  final: Int,
) -> Bool {
  scores.size == before.size and every delay, score in scores {
    every sum: Sum {
      sum_in(score, sum) == sum_in(before[delay], sum) + added_to(sum, delay, forecasts, final)
    }
  }
}

// Names each of a score's fields, so that one claim can cover them all.
pub type Sum = periods | observed | projected | final | missed_by | overcount

pub spec fn sum_in(score: Score, sum: Sum) -> Int {
  match sum {
    :periods => score.periods
    :observed => score.observed
    :projected => score.projected
    :final => score.final
    :missed_by => score.missed_by
    :overcount => score.overcount
  }
}

// What a settled period adds to one of the sums in a delay's score.
pub spec fn added_to(sum: Sum, delay: Int, forecasts: [Forecast], final: Int) -> Int {
  forecasts.sum(forecast => if forecast.delay == delay {
    worth(sum, forecast.observed, forecast.projected, final)
  } else {
    0
  })
}

// What one forecast adds to it.
pub spec fn worth(sum: Sum, observed: Int, projected: Int, final: Int) -> Int {
  match sum {
    :periods => 1
    :observed => observed
    :projected => projected
    :final => final
    :missed_by => max(projected - final, final - projected)
    :overcount => max(observed - final, 0)
  }
}
