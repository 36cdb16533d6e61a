// Lemmas about whole trackers.
part of nowcast

proof fn count_is_exact(tracker: Tracker, period: Int) {
  require period >= tracker.oldest()

  claim tracker.count_for(period) == tracker.reported_for(period)

  if period <= tracker.now {
    history.row_is_exact(
      tracker.accepted,
      tracker.rows,
      tracker.now,
      tracker.now - period,
      tracker.settings.longest_delay,
    )
  }
}

proof fn same_reports_keep_counts(after: Tracker, before: Tracker, settled: [Settled]) {
  spec longest = after.settings.longest_delay

  require after.accepted == before.accepted, after.now >= before.now
  require after.settings == before.settings, after.first_period == before.first_period
  require after.tally.settled == before.tally.settled + settled.sum(each => each.count)
  require history.lists_settled(settled, after.accepted, before.oldest(), after.oldest(), longest)

  claim after.keeps_counts_of(before, settled)

  history.total_splits(after.accepted, after.first_period, after.oldest(), after.now + 1, longest)
  history.total_splits(after.accepted, after.first_period, before.oldest(), before.now + 1, longest)
  prove history.total_by(after.accepted, after.first_period, after.now + 1, longest)
    == history.total_by(after.accepted, after.first_period, before.now + 1, longest)
  prove every each in settled { each.count == before.count_for(each.period) } by {
    count_is_exact(before, each.period)
  }
}

// The forecasts that are noted as a period begins are those that its history calls for.
proof fn forecasts_are_current(
  rows: [Row],
  opened: [Row],
  factors: [GrowthFactor],
  folded: [GrowthFactor],
  entries: [Entry],
  first: Int,
  now: Int,
  settings: Settings,
) {
  spec longest = settings.longest_delay

  require first <= now,
    rows.size == opened.size == min(now - first, longest) + 1,
    factors.size == folded.size == longest
  require history.is_well_formed(entries, now - 1),
    triangle.is_triangle(opened),
    history.fills(entries, opened, now)
  require every delay, factor in folded {
    history.is_learned(factor, entries, first, max(first, now - longest), delay)
  }

  require every delay, factor in factors { growth.adds_rows(factor, folded[delay], opened, delay) }
  require opened[0].forecasts == []
  require every age in 1..opened.size {
    history.are_as_made(opened[age].forecasts, entries, first, settings, now - age, age - 1)
  }

  require every age, row in rows {
    has_noted(row, opened[age], age, factors, settings.min_evidence)
  }

  claim every age, row in rows {
    history.are_as_made(row.forecasts, entries, first, settings, now - age, age)
  }

  prove every delay, factor in factors {
    history.is_learned(factor, entries, first, now - delay - 1, delay)
  } by {
    history.rows_complete_factor(factor, folded[delay], entries, opened, first, now, delay)
  }

  history.learned_factors_are_unique(factors, entries, first, now)
  prove every age in 1..rows.size {
    history.are_as_made(rows[age].forecasts, entries, first, settings, now - age, age)
  } by {
    history.row_is_exact(entries, opened, now, age, longest)
    prove opened[age].counts.sum() == history.count_by(entries, now - age, age - 1)
    history.one_more_forecast(
      rows[age].forecasts,
      opened[age].forecasts,
      entries,
      first,
      settings,
      now - age,
      age - 1,
    )
  }
}
