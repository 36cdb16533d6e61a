// Compares the floats that are worked out from sums with exact fractions.
import big { Integer }
import nowcast { Count, Score }

// Whether `actual` is `top / bottom` in all but its last digits, or none if `bottom` is 0.
fn is_ratio(actual: F64?, top: i128, bottom: i128) -> Bool {
  if bottom == 0 { return actual is none }
  actual is some(ratio)
    and Integer.from_i128(top).divide_to_float(Integer.from_i128(bottom)) is some(exact)
    and (ratio - exact).abs() <= 1e-15 * exact.abs()
}

// `common` is in each of the totals, so that they're often large and yet close together.
test "a score's ratios are right for sums of any size" (
  common: [Count; 2],
  late: Count,
  expected: Count,
  canceled: Count,
) {
  observed = i128(common[0]) * common[1]
  (projected, final) = (observed + expected, observed + late)
  missed_by = i128((expected - late).abs()) + canceled
  score = Score { observed, projected, final, missed_by }
  expect is_ratio(score.error(), missed_by, final)
  expect is_ratio(score.bias(), expected - late, final)
  expect is_ratio(score.error_without_projecting(), late, final)
}

test "the error without projecting adds up misses in both directions, at any size" (
  common: [Count; 2],
  late: Count,
  overcount: Count,
) {
  kept = i128(common[0]) * common[1]
  score = Score { observed: kept + overcount, final: kept + late, overcount }
  expect is_ratio(score.error_without_projecting(), i128(late) + overcount, score.final)
}
