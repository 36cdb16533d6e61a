// Lemmas about the projections that were made along the way.
part of history

// A report changes no forecast from before it was added.
pub proof fn has_no_hindsight(
  forecasts: [Forecast],
  entries: [Entry],
  entry: Entry,
  first: Int,
  settings: Settings,
  period: Int,
  delays: Int,
) {
  require are_as_made(forecasts, entries, first, settings, period, delays),
    period + delays <= entry.added

  claim are_as_made(forecasts, entries + [entry], first, settings, period, delays)
}

// A period that has no forecast yet, and no count, won't be projected without another report.
pub proof fn empty_stays_unprojected(
  entries: [Entry],
  now: Int,
  first: Int,
  settings: Settings,
  period: Int,
  delay: Int,
) {
  require is_well_formed(entries, now), delay >= 0, count_by(entries, period, delay) == 0
  require period > now or are_as_made([], entries, first, settings, period, now - period)

  claim projected_then(entries, first, settings, period, delay) is none
}

pub proof fn one_more_forecast(
  after: [Forecast],
  before: [Forecast],
  entries: [Entry],
  first: Int,
  settings: Settings,
  period: Int,
  delay: Int,
) {
  spec count = count_by(entries, period, delay)
  spec learned = chosen_for(entries, first, period + delay + 1, settings, period)

  require delay >= 0, is_well_formed(entries, period + delay)
  require are_as_made(before, entries, first, settings, period, delay)
  require scoring.is_noted(
    after,
    before,
    delay,
    count,
    projection.final_at_end(delay, count, learned, settings.min_evidence),
  )

  claim are_as_made(after, entries, first, settings, period, delay + 1)

  prove known_before(entries, period + delay + 1) == entries
}

// Two lists that are in order of delay, and have the same forecasts, are the same list.
proof fn order_decides(a: [Forecast], b: [Forecast]) {
  require every at in 1..a.size { a[at - 1].delay < a[at].delay }
  require every at in 1..b.size { b[at - 1].delay < b[at].delay }
  require (every made in a { b.has(made) }) and every made in b { a.has(made) }
  decreases a.size

  claim a == b

  if a.size > 0 and b.size > 0 {
    // Each ends with the latest of the same forecasts.
    last_is_latest(a)
    last_is_latest(b)
    order_decides(a[..a.size - 1], b[..b.size - 1])
  }
}

proof fn last_is_latest(forecasts: [Forecast]) {
  spec last = forecasts.size - 1

  require every at in 1..forecasts.size { forecasts[at - 1].delay < forecasts[at].delay }
  decreases forecasts.size

  claim every at in 0..last { forecasts[at].delay < forecasts[last].delay }

  if last > 0 { last_is_latest(forecasts[..last]) }
}

pub proof fn forecasts_are_unique(
  a: [Forecast],
  b: [Forecast],
  entries: [Entry],
  first: Int,
  settings: Settings,
  period: Int,
  delays: Int,
) {
  require are_as_made(a, entries, first, settings, period, delays)
  require are_as_made(b, entries, first, settings, period, delays)

  claim a == b

  order_decides(a, b)
}
