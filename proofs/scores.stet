// Lemmas about the scores of the periods that have settled.
part of history

// Whether no projection is made for the periods from `from` on.
pub spec fn is_unprojected_from(
  entries: [Entry],
  first: Int,
  settings: Settings,
  from: Int,
) -> Bool {
  every period: Int {
    every delay in 0..settings.longest_delay {
      period < from or projected_then(entries, first, settings, period, delay) is none
    }
  }
}

// A report changes neither the forecasts nor the final count of a period that has settled.
proof fn adding_keeps_scores_of(
  scores: [Score],
  entries: [Entry],
  entry: Entry,
  first: Int,
  to: Int,
  settings: Settings,
  place: Int,
  cycle: Int,
) {
  spec longest = settings.longest_delay

  require scores.size == longest, to == max(first, entry.added - longest)
  require entry.report.delay() > longest or not (first <= entry.report.happened < to)
  require are_scores_of(scores, entries, first, to, settings, place, cycle)

  claim are_scores_of(scores, entries + [entry], first, to, settings, place, cycle)

  prove every period in first..to {
    every delay in 0..longest {
      every sum: scoring.Sum {
        scored_for(entries + [entry], first, settings, period, delay, sum)
          == scored_for(entries, first, settings, period, delay, sum)
      }
    }
  }
}

pub proof fn adding_keeps_scores(
  overall: [Score],
  places: [Place],
  entries: [Entry],
  entry: Entry,
  first: Int,
  to: Int,
  settings: Settings,
) {
  spec longest = settings.longest_delay

  require overall.size == longest, every place in places { place.has_delays(longest) }
  require to == max(first, entry.added - longest)
  require entry.report.delay() > longest or not (first <= entry.report.happened < to)
  require are_scored(overall, places, entries, first, to, settings)

  claim are_scored(overall, places, entries + [entry], first, to, settings)

  adding_keeps_scores_of(overall, entries, entry, first, to, settings, 0, 1)
  prove every at, place in places {
    are_scores_of(place.scores, entries + [entry], first, to, settings, at, places.size)
  } by {
    adding_keeps_scores_of(place.scores, entries, entry, first, to, settings, at, places.size)
  }
}

// Periods that were never projected add nothing.
proof fn skipping_keeps_scores_of(
  scores: [Score],
  entries: [Entry],
  first: Int,
  from: Int,
  to: Int,
  settings: Settings,
  place: Int,
  cycle: Int,
) {
  require scores.size == settings.longest_delay, first <= from <= to
  require is_unprojected_from(entries, first, settings, from)
  require are_scores_of(scores, entries, first, from, settings, place, cycle)
  decreases to - from

  claim are_scores_of(scores, entries, first, to, settings, place, cycle)

  if from < to {
    skipping_keeps_scores_of(scores, entries, first, from, to - 1, settings, place, cycle)
  }
}

pub proof fn skipping_keeps_scores(
  overall: [Score],
  places: [Place],
  entries: [Entry],
  first: Int,
  from: Int,
  to: Int,
  settings: Settings,
) {
  spec longest = settings.longest_delay

  require overall.size == longest, every place in places { place.has_delays(longest) }
  require first <= from <= to, is_unprojected_from(entries, first, settings, from)
  require are_scored(overall, places, entries, first, from, settings)

  claim are_scored(overall, places, entries, first, to, settings)

  skipping_keeps_scores_of(overall, entries, first, from, to, settings, 0, 1)
  prove every at, place in places {
    are_scores_of(place.scores, entries, first, to, settings, at, places.size)
  } by {
    skipping_keeps_scores_of(place.scores, entries, first, from, to, settings, at, places.size)
  }
}

// Forecasts that are in order have at most one for a delay, so that's all that they add.
proof fn one_forecast_counts(forecasts: [Forecast], delay: Int, sum: scoring.Sum, final: Int) {
  spec added = scoring.added_to(sum, delay, forecasts, final)

  require every at in 1..forecasts.size { forecasts[at - 1].delay < forecasts[at].delay }
  decreases forecasts.size

  claim every made in forecasts { made.delay <= forecasts[forecasts.size - 1].delay }
  claim added == 0 or any made in forecasts { made.delay == delay }
  claim every made in forecasts {
    made.delay != delay or added == scoring.worth(sum, made.observed, made.projected, final)
  }

  if not forecasts.is_empty() {
    one_forecast_counts(forecasts[..forecasts.size - 1], delay, sum, final)
  }
}

// A period that settles is added to its own place's scores, and to no other's.
proof fn settling_keeps_scores_of(
  after: [Score],
  before: [Score],
  entries: [Entry],
  first: Int,
  settings: Settings,
  period: Int,
  row: Row,
  place: Int,
  cycle: Int,
) {
  spec longest = settings.longest_delay
  spec final = count_by(entries, period, longest)

  require before.size == longest, first <= period
  require are_as_made(row.forecasts, entries, first, settings, period, longest)
  require are_scores_of(before, entries, first, period, settings, place, cycle)
  require if place_in(period, cycle) == place {
    scoring.has_recorded(after, before, row.forecasts, final)
  } else {
    after == before
  }

  claim are_scores_of(after, entries, first, period + 1, settings, place, cycle)

  prove every delay in 0..longest {
    every sum: scoring.Sum {
      scoring.added_to(sum, delay, row.forecasts, final)
        == scored_for(entries, first, settings, period, delay, sum)
    }
  } by {
    one_forecast_counts(row.forecasts, delay, sum, final)
  }
}

pub proof fn settling_keeps_scores(
  overall: [Score],
  old_overall: [Score],
  places: [Place],
  old_places: [Place],
  entries: [Entry],
  first: Int,
  settings: Settings,
  period: Int,
  row: Row,
) {
  spec longest = settings.longest_delay

  require old_overall.size == longest, every place in old_places { place.has_delays(longest) }
  require first <= period, row.counts.sum() == count_by(entries, period, longest)
  require are_as_made(row.forecasts, entries, first, settings, period, longest)
  require are_scored(old_overall, old_places, entries, first, period, settings)
  require scoring.has_recorded(overall, old_overall, row.forecasts, row.counts.sum())
  require cycles.has_settled(places, old_places, period, row)

  claim are_scored(overall, places, entries, first, period + 1, settings)

  settling_keeps_scores_of(overall, old_overall, entries, first, settings, period, row, 0, 1)
  prove every at, place in places {
    are_scores_of(place.scores, entries, first, period + 1, settings, at, places.size)
  } by {
    settling_keeps_scores_of(
      place.scores,
      old_places[at].scores,
      entries,
      first,
      settings,
      period,
      row,
      at,
      places.size,
    )
  }
}

pub proof fn scores_are_unique(
  a: [Score],
  b: [Score],
  entries: [Entry],
  first: Int,
  to: Int,
  settings: Settings,
  place: Int,
  cycle: Int,
) {
  require a.size == b.size, are_scores_of(a, entries, first, to, settings, place, cycle)
  require are_scores_of(b, entries, first, to, settings, place, cycle)

  claim a == b
}
