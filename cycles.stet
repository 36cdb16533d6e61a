// The places in a fixed cycle of periods, such as the days of a week.

part proofs/cycles

import ./growth { Basis, Folded, GrowthFactor }
import ./projection { Evidence, Outlook }
import ./scoring { Score }
import ./triangle { Row }

// A cycle's length, in periods.
pub type Cycle = Size where it >= 1

// Numbers the places from 0, which is that of period 0.
pub fn place_of(period: Int, cycle: Cycle) -> Size {
  claim result == place_in(period, cycle)

  period.floor_mod(cycle)
}

// What's kept of one place's settled periods.
pub data Place { folded: Folded, scores: List<Score> }

pub fn Place.new(longest_delay: Size) -> Place {
  Place { folded: Folded.new(longest_delay), scores: List.filled(longest_delay, Score {}) }
}

// Adds a period that's leaving the triangle to the overall factors and scores, and to its place's.
pub fn settle(
  edit folded: Folded,
  edit scores: List<Score>,
  edit places: List<Place>,
  period: Int,
  row: Row,
) {
  spec longest = row.counts.size - 1
  spec room = Int.max_value() - row.counts.sum()

  proved require room >= 0, folded.is_within(longest, room), are_within(places, longest, room)
  proved require scores.size == longest
  proved require every forecast in row.forecasts { forecast.delay < longest }

  claim folded.has_added(old folded, row.counts)
  claim scoring.has_recorded(scores, old scores, row.forecasts, row.counts.sum())
  claim has_settled(places, old places, period, row)

  add_period(edit folded, edit scores, row)
  edit place = places[place_of(period, places.size)]
  add_period(edit place.folded, edit place.scores, row)
}

inline fn add_period(edit folded: Folded, edit scores: List<Score>, row: Row) {
  spec room = Int.max_value() - row.counts.sum()

  proved require room >= 0, folded.is_within(row.counts.size - 1, room)
  proved require every forecast in row.forecasts { forecast.delay < scores.size }

  claim folded.has_added(old folded, row.counts)
  claim scoring.has_recorded(scores, old scores, row.forecasts, row.counts.sum())

  growth.learn(edit folded.started, row.counts, :started)
  growth.learn(edit folded.every_period, row.counts, :every_period)
  scoring.record(edit scores, row.forecasts, row.total())
}

// Returns the factors of all periods, as the only place in a cycle of 1 would have them.
pub fn overall_factors(folded: Folded, rows: [Row], now: Int, basis: Basis) -> List<GrowthFactor> {
  proved require can_add_rows(folded, rows, now, folded.started.size)

  claim adds_own_rows(result, folded, rows, now, 0, 1, basis)

  with_rows(folded, rows, now, place: 0, cycle: 1, basis: basis)
}

// Returns the factors of one place's periods.
pub fn own_factors(
  places: [Place],
  rows: [Row],
  now: Int,
  place: Size,
  basis: Basis,
) -> List<GrowthFactor> {
  spec folded = places[place].folded

  proved require place < places.size, can_add_rows(folded, rows, now, folded.started.size)

  claim adds_own_rows(result, folded, rows, now, place, places.size, basis)

  with_rows(places[place].folded, rows, now, place, places.size, basis)
}

// Returns the factors that come from `folded` and one place's rows together. It's inline so that
// the overall factors don't pay for working out each row's place.
inline fn with_rows(
  folded: Folded,
  rows: [Row],
  now: Int,
  place: Size,
  cycle: Cycle,
  basis: Basis,
) -> List<GrowthFactor> {
  proved require can_add_rows(folded, rows, now, folded.started.size)

  claim adds_own_rows(result, folded, rows, now, place, cycle, basis)

  var factors = match basis {
    :started => folded.started
    :every_period => folded.every_period
  }

  spec settled = folded.on(basis)
  spec own_rows = rows_of(rows, now, place, cycle)
  for age, row in rows {
    invariant factors.size == settled.size
    invariant every delay, factor in factors {
      factor.later <= settled[delay].later + rows[..age].sum(each => each.counts.sum())
    }

    invariant every delay, factor in factors {
      growth.adds_rows(factor, settled[delay], own_rows[..age], delay, basis)
    }

    if place_of(now - age, cycle) == place {
      prove own_rows[age] == row

      // The last delay is only partly reported, and would make growth look smaller than it is.
      growth.learn(edit factors, row.counts[..age], basis)
    }
  }

  factors
}

// Returns each row's outlook, by age. `overall` has the factors that a place can borrow.
pub fn outlooks(
  places: [Place],
  rows: [Row],
  now: Int,
  overall: [GrowthFactor],
  least: Evidence,
) -> List<Outlook> {
  proved require places.size >= 1
  proved require every place in places { can_add_rows(place.folded, rows, now, overall.size) }
  proved require places.size > 1 or overall == own_factors(places, rows, now, 0, :started)

  claim result.size == rows.size
  claim every age, row in rows {
    projection.is_outlook_of(
      result[age],
      row,
      own_factors(places, rows, now, place_in(now - age, places.size), :started),
      overall,
      least,
    )
  }

  cycle = places.size
  var by_age = List.filled(rows.size, Outlook.withheld(:in_progress))

  // Exact shares are large and slow to work out, so all of a place's rows are done together.
  for youngest in 1..min(rows.size, cycle + 1) {
    shares = if cycle == 1 {
      // The only place has the overall factors, so the triangle needn't be read again.
      projection.shares_by_delay(overall, overall, least)
    } else {
      own = own_factors(places, rows, now, place_of(now - youngest, cycle), :started)
      projection.shares_by_delay(own, overall, least)
    }

    spec learned = own_factors(places, rows, now, place_in(now - youngest, cycle), :started)
    prove projection.are_shares(shares, learned, overall, least)
    var age = youngest
    while age < rows.size {
      invariant by_age.size == rows.size and age >= 1 and youngest_at(age, cycle) == youngest

      // The earlier places are done, and so are this one's younger rows.
      invariant every done, row in rows {
        if done == 0
            or youngest_at(done, cycle) < youngest
            or (youngest_at(done, cycle) == youngest and done < age) {
          projection.is_outlook_of(
            by_age[done],
            row,
            own_factors(places, rows, now, place_in(now - done, cycle), :started),
            overall,
            least,
          )
        }
      }

      decreases rows.size - age

      by_age[age] = projection.outlook(rows[age], shares, least)
      proof projection.shares_give_outlook(by_age[age], rows[age], shares, learned, overall, least)
      proof next_is_a_cycle_older(now, age, cycle)
      age += cycle
    }
  }

  by_age
}

// A period's place. `places_repeat` says which periods share one.
pub spec fn place_in(period: Int, cycle: Int) -> Int {
  opaque

  claim 0 <= result < max(cycle, 1)

  if cycle < 1 { 0 } else { period.floor_mod(cycle) }
}

// The age of the youngest row that has ended, of those with the same place as the row of this age.
spec fn youngest_at(age: Int, cycle: Int) -> Int {
  opaque

  claim if age >= 1 and cycle >= 1 { 1 <= result <= min(age, cycle) }

  if cycle < 1 { 0 } else { (age - 1).floor_mod(cycle) + 1 }
}

pub spec fn Place.has_delays(self, longest: Int) -> Bool {
  @folded.has_delays(longest) and @scores.size == longest
}

// Whether there are places, each with this many delays and no total above `most`.
pub spec fn are_within(places: [Place], longest: Int, most: Int) -> Bool {
  places.size >= 1 and every place in places {
    place.scores.size == longest and place.folded.is_within(longest, most)
  }
}

// Whether the rows can be added to `folded`, with no index or sum out of range.
pub spec fn can_add_rows(folded: Folded, rows: [Row], now: Int, longest: Int) -> Bool {
  room = Int.max_value() - rows.sum(row => row.counts.sum())
  triangle.is_triangle(rows)
    and 1 <= rows.size <= longest + 1
    and now - rows.size + 1 >= Int.min_value()
    and room >= 0
    and folded.is_within(longest, room)
}

// The triangle as one place sees it, with only zeros in the other places' rows.
pub spec fn rows_of(rows: [Row], now: Int, place: Int, cycle: Int) -> [Row] {
  opaque

  claim result.size == rows.size
  claim every age, row in rows {
    result[age] == if place_in(now - age, cycle) == place { row } else { emptied(row) }
  }

  last = rows.last() else return []
  age = rows.size - 1
  rows_of(rows[..age], now, place, cycle)
    + [if place_in(now - age, cycle) == place { last } else { emptied(last) }]
}

pub spec fn emptied(row: Row) -> Row {
  opaque

  claim result.counts.size == row.counts.size and result.forecasts.is_empty()
  claim every count in result.counts { count == 0 }

  Row { counts: row.counts.map(_ => 0) }
}

// Whether `factors` are the folded ones, plus just the rows of one place.
pub spec fn adds_own_rows(
  factors: [GrowthFactor],
  folded: Folded,
  rows: [Row],
  now: Int,
  place: Int,
  cycle: Int,
  basis: Basis,
) -> Bool {
  own_rows = rows_of(rows, now, place, cycle)
  factors.size == folded.on(basis).size and every delay, factor in factors {
    growth.adds_rows(factor, folded.on(basis)[delay], own_rows, delay, basis)
  }
}

// Whether a period's row has been added to its own place, and to no other.
pub spec fn has_settled(after: [Place], before: [Place], period: Int, row: Row) -> Bool {
  opaque

  own = place_in(period, before.size)
  own < after.size
    and own < before.size
    and after == before.with_item_at(own, after[own])
    and after[own].has_added(before[own], row)
}

pub spec fn Place.has_added(self, before: Place, row: Row) -> Bool {
  @has_delays(row.counts.size - 1)
    and @folded.has_added(before.folded, row.counts)
    and scoring.has_recorded(@scores, before.scores, row.forecasts, row.counts.sum())
}

// Whether each field of each overall score is the sum of the places' own.
pub spec fn scores_add_up(places: [Place], overall: [Score]) -> Bool {
  opaque

  every delay, score in overall {
    every sum: scoring.Sum {
      scoring.sum_in(score, sum) == places.sum(place => place.scored(delay, sum))
    }
  }
}

spec fn Place.scored(self, delay: Int, sum: scoring.Sum) -> Int {
  scoring.sum_in(@scores.get(delay) else Score {}, sum)
}
