// The places in a fixed cycle of periods, such as the days of a week.

import ./growth { Basis, GrowthFactor }
import ./projection { Evidence, Outlook }
import ./scoring { Score }
import ./triangle { Row }

// A cycle's length, in periods.
pub type Cycle = Size where it >= 1

// Numbers the places from 0, which is that of period 0.
pub fn place_of(period: Int, cycle: Cycle) -> Size { period.floor_mod(cycle) }

// What's kept of one place's settled periods. A tracker keeps the same of all of them together.
pub data Place { folded: List<GrowthFactor>, folded_all: List<GrowthFactor>, scores: List<Score> }

pub fn Place.new(longest_delay: Size) -> Place {
  Place {
    folded: List.filled(longest_delay, GrowthFactor {}),
    folded_all: List.filled(longest_delay, GrowthFactor {}),
    scores: List.filled(longest_delay, Score {}),
  }
}

// Takes in one of the place's periods as it leaves the triangle.
pub fn Place.settle(edit self, row: Row) {
  growth.learn(edit @folded, row.counts, :started)
  growth.learn(edit @folded_all, row.counts, :every_period)
  scoring.record(edit @scores, row.forecasts, row.total())
}

// Returns the factors of a period's place, from its settled periods and its rows together.
pub fn own_factors(
  places: [Place],
  rows: [Row],
  now: Int,
  period: Int,
  basis: Basis,
) -> List<GrowthFactor> {
  proved require places.size >= 1

  place = place_of(period, places.size)
  var factors = match basis {
    :started => places[place].folded
    :every_period => places[place].folded_all
  }

  for age, row in rows {
    if place_of(now - age, places.size) == place {
      growth.learn(edit factors, row.counts[..age], basis)
    }
  }

  factors
}

// Returns each row's outlook, by age. `overall` has the factors that a place can borrow.
pub fn outlooks(
  places: [Place],
  rows: [Row],
  now: Int,
  overall: [GrowthFactor],
  least: Evidence,
) -> List<Outlook> {
  proved require places.size >= 1

  cycle = places.size
  var by_age = List.filled(rows.size, Outlook.withheld(:in_progress))

  // Exact shares are large and slow to work out, so all of a place's rows are done together.
  for youngest in 1..min(rows.size, cycle + 1) {
    shares = if cycle == 1 {
      // The only place has the overall factors, so the triangle needn't be read again.
      projection.usual_shares(overall, overall, least)
    } else {
      own = own_factors(places, rows, now, now - youngest, :started)
      projection.usual_shares(own, overall, least)
    }

    for age in youngest..rows.size by cycle {
      by_age[age] = projection.outlook(rows[age], shares, least)
    }
  }

  by_age
}
