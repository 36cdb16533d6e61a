// What a tracker should know, defined from a plain list of every report that it has accepted. A
// withdrawal is listed as a report with a negative count, so each sum here is of what was added
// less what was withdrawn. This is only for claims, and the list is never built.

part proofs/history, proofs/forecasts, proofs/places, proofs/scores

import ./cycles { Place, place_in }
import ./growth { Basis, Folded, GrowthFactor }
import ./nowcast { Report, Settings, Settled }
import ./projection
import ./scoring { Forecast, Score }
import ./triangle { Row }

// `added` is the period that was in progress when the report was accepted.
pub spec data Entry { report: Report, added: Int }

pub spec fn withdrawn(withdrawal: Report, now: Int) -> Entry {
  Entry { report: Report { ..withdrawal, count: -max(withdrawal.count, 0) }, added: now }
}

// Whether each report makes sense, and had been made and added by `now`.
pub spec fn is_well_formed(entries: [Entry], now: Int) -> Bool {
  has_no_negative_count(entries) and every entry in entries {
    entry.report.happened <= entry.report.reported <= entry.added <= now
  }
}

// Whether no more was withdrawn than was added, for any period at any delay.
pub spec fn has_no_negative_count(entries: [Entry]) -> Bool {
  opaque

  every entry in entries {
    count_at(entries, entry.report.happened, entry.report.delay()) >= 0
  }
}

// What was reported for a period at just this delay.
pub spec fn count_at(entries: [Entry], period: Int, delay: Int) -> Int {
  entries.sum(entry => entry.report.count_at(period, delay))
}

// What was reported for a period by the end of this delay.
pub spec fn count_by(entries: [Entry], period: Int, delay: Int) -> Int {
  total_by(entries, period, period + 1, delay)
}

// The same, for all of the periods in `from..to`.
pub spec fn total_by(entries: [Entry], from: Int, to: Int, delay: Int) -> Int {
  entries.sum(entry => if from <= entry.report.happened < to and entry.report.delay() <= delay {
    entry.report.count
  } else {
    0
  })
}

// Whether each period in `first..=now` is left with the same count by the end of each delay.
pub spec fn have_same_counts(a: [Entry], b: [Entry], first: Int, now: Int, longest: Int) -> Bool {
  every period in first..=now {
    every delay in 0..=longest { count_by(a, period, delay) == count_by(b, period, delay) }
  }
}

pub spec fn too_late(entries: [Entry], longest: Int) -> Int {
  entries.sum(entry => if entry.report.delay() > longest { entry.report.count } else { 0 })
}

pub spec fn before_start(entries: [Entry], first: Int, longest: Int) -> Int {
  entries.sum(entry => if entry.report.happened < first and entry.report.delay() <= longest {
    entry.report.count
  } else {
    0
  })
}

// Whether the rows have just what was reported for their periods, each under its own delay.
pub spec fn fills(entries: [Entry], rows: [Row], now: Int) -> Bool {
  every age, row in rows {
    every delay, count in row.counts { count == count_at(entries, now - age, delay) }
  }
}

// How many of the periods in `from..to` had a count above 0 by the end of this delay.
pub spec fn periods_by(entries: [Entry], from: Int, to: Int, delay: Int) -> Int {
  range_list(from, to).count(period => count_by(entries, period, delay) > 0)
}

// What the periods of a basis in `from..to` had by the end of the delay after this one.
pub spec fn later_by(entries: [Entry], from: Int, to: Int, delay: Int, basis: Basis) -> Int {
  match basis {
    :started => range_list(from, to).sum(period => grown_to(entries, period, delay))
    :every_period => total_by(entries, from, to, delay + 1)
  }
}

// What a period's count at this delay had grown to by the end of the next, or 0 if it had none.
spec fn grown_to(entries: [Entry], period: Int, delay: Int) -> Int {
  if count_by(entries, period, delay) > 0 { count_by(entries, period, delay + 1) } else { 0 }
}

// Whether the factor for a delay comes from all of the periods of a basis in `from..to`, and from
// no others. Those that hadn't started add nothing to `earlier` or `periods` on either basis.
pub spec fn is_learned(
  factor: GrowthFactor,
  entries: [Entry],
  from: Int,
  to: Int,
  delay: Int,
  basis: Basis,
) -> Bool {
  factor.earlier == total_by(entries, from, to, delay)
    and factor.later == later_by(entries, from, to, delay, basis)
    and factor.periods == periods_by(entries, from, to, delay)
}

// Whether one of the periods in `from..to` really grew at least as steeply as this factor, from a
// count above 0 at this delay. A factor that's empty shows no growth.
pub spec fn is_no_steeper(
  factor: GrowthFactor,
  entries: [Entry],
  from: Int,
  to: Int,
  delay: Int,
) -> Bool {
  factor.later == 0 or any period in from..to {
    count_by(entries, period, delay) > 0
      and factor.later * count_by(entries, period, delay)
        <= factor.earlier * count_by(entries, period, delay + 1)
  }
}

// Whether each period in `from..to` that has a count had some of it at delay 0.
pub spec fn start_at_once(entries: [Entry], from: Int, to: Int, longest: Int) -> Bool {
  every period in from..to {
    count_by(entries, period, longest) == 0 or count_by(entries, period, 0) > 0
  }
}

// Whether `settled` has each period in `from..to` whose count is above 0, once and in order.
pub spec fn lists_settled(
  settled: [Settled],
  entries: [Entry],
  from: Int,
  to: Int,
  longest: Int,
) -> Bool {
  (every each in settled {
    from <= each.period < to
      and each.count > 0
      and each.count == count_by(entries, each.period, longest)
  })
    and (every at in 1..settled.size { settled[at - 1].period < settled[at].period })
    and every period in from..to {
      count_by(entries, period, longest) == 0 or any each in settled { each.period == period }
    }
}

// The entries for reports that are each added as soon as they're made, starting in `now`.
pub spec fn as_if_live(reports: [Report], now: Int) -> [Entry] {
  reports.map(report => Entry { report, added: max(now, report.reported) })
}

// The growth factors while `now` is in progress.
pub spec fn factors(
  entries: [Entry],
  first: Int,
  now: Int,
  longest: Int,
  basis: Basis,
) -> [GrowthFactor] {
  range_list(0, longest).map(delay => factor_from(entries, first, now - delay - 1, delay, basis))
}

spec fn factor_from(
  entries: [Entry],
  from: Int,
  to: Int,
  delay: Int,
  basis: Basis,
) -> GrowthFactor {
  earlier = total_by(entries, from, to, delay)
  later = later_by(entries, from, to, delay, basis)
  periods = periods_by(entries, from, to, delay)

  // A tracker's sums always fit, but those of just any list might not.
  if 0 <= periods <= earlier <= later <= Int.max_value() {
    GrowthFactor { earlier, later, periods }
  } else {
    GrowthFactor {}
  }
}

// The reports for the periods of one place. What a place learns is defined as for all periods, but
// from just these.
pub spec fn of_place(entries: [Entry], place: Int, cycle: Int) -> [Entry] {
  opaque

  entries.filter(entry => place_in(entry.report.happened, cycle) == place)
}

// Whether `folded` has the periods in `from..to`, and no others.
pub spec fn is_folded(folded: Folded, entries: [Entry], from: Int, to: Int) -> Bool {
  every basis: Basis {
    every delay, factor in folded.on(basis) { is_learned(factor, entries, from, to, delay, basis) }
  }
}

// Whether each place has folded its own periods in `from..to`, and no others.
pub spec fn are_folded(places: [Place], entries: [Entry], from: Int, to: Int) -> Bool {
  opaque

  every at, place in places {
    is_folded(place.folded, of_place(entries, at, places.size), from, to)
  }
}

// The factors that a period is projected with while `now` is in progress.
pub spec fn chosen_for(
  entries: [Entry],
  first: Int,
  now: Int,
  settings: Settings,
  period: Int,
) -> [GrowthFactor] {
  own = of_place(entries, place_in(period, settings.cycle), settings.cycle)
  projection.chosen(
    factors(own, first, now, settings.longest_delay, :started),
    factors(entries, first, now, settings.longest_delay, :started),
    settings.min_evidence,
  )
}

// Whether each row's outlook follows from the reports of its place, and of all periods.
pub spec fn are_outlooks(
  outlooks: [projection.Outlook],
  rows: [Row],
  entries: [Entry],
  first: Int,
  now: Int,
  settings: Settings,
) -> Bool {
  outlooks.size == rows.size and every age, row in rows {
    projection.is_outlook_of(
      outlooks[age],
      row,
      factors(
        of_place(entries, place_in(now - age, settings.cycle), settings.cycle),
        first,
        now,
        settings.longest_delay,
        :started,
      ),
      factors(entries, first, now, settings.longest_delay, :started),
      settings.min_evidence,
    )
  }
}

// The reports that had been added when `period` began. A backdated one counts from when it was
// added.
pub spec fn known_before(entries: [Entry], period: Int) -> [Entry] {
  entries.filter(entry => entry.added < period)
}

// What could be projected for a period as this delay ended, from just what was known by then.
pub spec fn projected_then(
  entries: [Entry],
  first: Int,
  settings: Settings,
  period: Int,
  delay: Int,
) -> Int? {
  opaque

  then = period + delay + 1
  known = known_before(entries, then)
  projection.final_at_end(
    delay,
    count_by(known, period, delay),
    chosen_for(known, first, then, settings, period),
    settings.min_evidence,
  )
}

// Whether `forecasts` has each projection that was made in a period's first `delays` delays, once
// and in order, as it was at the time.
pub spec fn are_as_made(
  forecasts: [Forecast],
  entries: [Entry],
  first: Int,
  settings: Settings,
  period: Int,
  delays: Int,
) -> Bool {
  opaque

  (every forecast in forecasts {
    forecast.delay < delays
      and forecast.observed
        == count_by(known_before(entries, period + forecast.delay + 1), period, forecast.delay)
      and projected_then(entries, first, settings, period, forecast.delay) is some(final)
      and forecast.projected == final
  })
    and (every at in 1..forecasts.size { forecasts[at - 1].delay < forecasts[at].delay })
    and every delay in 0..delays {
      projected_then(entries, first, settings, period, delay) is none
        or any forecast in forecasts { forecast.delay == delay }
    }
}

// What a settled period adds to one of the sums in a delay's score: any forecast that was made at
// the time, set against its final count.
spec fn scored_for(
  entries: [Entry],
  first: Int,
  settings: Settings,
  period: Int,
  delay: Int,
  sum: scoring.Sum,
) -> Int {
  opaque

  projected = projected_then(entries, first, settings, period, delay) else return 0
  observed = count_by(known_before(entries, period + delay + 1), period, delay)
  scoring.worth(sum, observed, projected, count_by(entries, period, settings.longest_delay))
}

// Whether `scores` has each period in `first..to` that has this place in a cycle, and no others.
spec fn are_scores_of(
  scores: [Score],
  entries: [Entry],
  first: Int,
  to: Int,
  settings: Settings,
  place: Int,
  cycle: Int,
) -> Bool {
  opaque

  every delay, score in scores {
    every sum: scoring.Sum {
      scoring.sum_in(score, sum) == range_list(first, to).sum(period => {
        is_own = place_in(period, cycle) == place
        if is_own { scored_for(entries, first, settings, period, delay, sum) } else { 0 }
      })
    }
  }
}

// Whether the overall scores have every period in `first..to`, as the only place in a cycle of 1
// would, and each place's have just its own.
pub spec fn are_scored(
  overall: [Score],
  places: [Place],
  entries: [Entry],
  first: Int,
  to: Int,
  settings: Settings,
) -> Bool {
  opaque

  are_scores_of(overall, entries, first, to, settings, 0, 1) and every at, place in places {
    are_scores_of(place.scores, entries, first, to, settings, at, places.size)
  }
}
