// Lemmas about the arithmetic of places.
part of cycles

pub proof fn places_repeat(a: Int, b: Int, cycle: Int) {
  require cycle >= 1

  claim (place_in(a, cycle) == place_in(b, cycle)) == ((a - b) % cycle == 0)
}

// A place's rows are a cycle apart, with none of its own between them.
proof fn next_is_a_cycle_older(now: Int, age: Int, cycle: Int) {
  spec youngest = youngest_at(age, cycle)

  require age >= 1, cycle >= 1

  claim place_in(now - age, cycle) == place_in(now - youngest, cycle)
  claim youngest_at(age + cycle, cycle) == youngest
  claim every other in age + 1..age + cycle { youngest_at(other, cycle) != youngest }
}

pub proof fn settling_stays_within(
  after: [Place],
  before: [Place],
  period: Int,
  row: Row,
  most: Int,
) {
  require are_within(before, row.counts.size - 1, most), has_settled(after, before, period, row)

  claim after.size == before.size
  claim are_within(after, row.counts.size - 1, most + row.counts.sum())
}

pub proof fn scores_still_add_up(
  after: [Place],
  before: [Place],
  scores: [Score],
  old_scores: [Score],
  period: Int,
  row: Row,
) {
  require scores_add_up(before, old_scores), has_settled(after, before, period, row)
  require scores.size == row.counts.size - 1
  require scoring.has_recorded(scores, old_scores, row.forecasts, row.counts.sum())

  claim scores_add_up(after, scores)
}
