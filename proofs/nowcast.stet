// Lemmas about whole trackers.
part of nowcast

proof fn count_is_exact(tracker: Tracker, period: Int) {
  require period >= tracker.oldest()

  claim tracker.reported_for(period)
    == if period <= tracker.now { tracker.rows[tracker.now - period].counts.sum() } else { 0 }

  if period <= tracker.now {
    history.row_is_exact(
      tracker.accepted,
      tracker.rows,
      tracker.now,
      tracker.now - period,
      tracker.settings.longest_delay,
    )
  }
}

proof fn same_reports_keep_the_total(after: Tracker, before: Tracker) {
  spec longest = after.settings.longest_delay

  require after.accepted == before.accepted, after.now >= before.now
  require after.settings == before.settings, after.first_period == before.first_period

  claim after.tally.total() == before.tally.total()

  history.total_splits(after.accepted, after.first_period, after.oldest(), after.now + 1, longest)
  history.total_splits(after.accepted, after.first_period, before.oldest(), before.now + 1, longest)
}

// The folded factors and the rows together give the factors of the whole history, and each place's
// give those of its own reports.
proof fn factors_are_current(
  folded: Folded,
  places: [Place],
  rows: [Row],
  entries: [Entry],
  first: Int,
  now: Int,
  settings: Settings,
) {
  spec longest = settings.longest_delay
  spec cycle = settings.cycle
  spec oldest = max(first, now - longest)

  require Int.min_value() <= first <= now <= Int.max_value()
  require rows.size == now - oldest + 1, places.size == cycle
  require cycles.can_add_rows(folded, rows, now, longest)
  require every place in places { cycles.can_add_rows(place.folded, rows, now, longest) }
  require history.is_well_formed(entries, now), history.fills(entries, rows, now)
  require history.is_folded(folded, entries, first, oldest)
  require history.are_folded(places, entries, first, oldest)

  // The claims pass these lists to code, whose lists have a limit that a proof's don't.
  require places.size <= Size.max_items(), rows.size <= Size.max_items()

  claim cycles.overall_factors(folded, rows, now, :started)
    == history.factors(entries, first, now, longest, :started)
  claim every place in 0..cycle {
    cycles.own_factors(places, rows, now, place, :started)
      == history.factors(history.of_place(entries, place, cycle), first, now, longest, :started)
  } by {
    spec own = cycles.own_factors(places, rows, now, place, :started)
    history.own_factors_are_learned(
      own,
      places[place].folded,
      entries,
      rows,
      first,
      now,
      place,
      cycle,
      :started,
    )
  }

  claim if cycle == 1 {
    cycles.own_factors(places, rows, now, 0, :started)
      == cycles.overall_factors(folded, rows, now, :started)
  }

  spec overall = cycles.overall_factors(folded, rows, now, :started)
  history.only_place_has_all(entries)
  history.own_factors_are_learned(overall, folded, entries, rows, first, now, 0, 1, :started)
}

// The forecasts that are noted as a period begins are those that its history calls for.
proof fn forecasts_are_current(
  rows: [Row],
  opened: [Row],
  outlooks: [Outlook],
  entries: [Entry],
  first: Int,
  now: Int,
  settings: Settings,
) {
  spec longest = settings.longest_delay

  require first <= now, rows.size == opened.size == min(now - first, longest) + 1
  require history.is_well_formed(entries, now - 1),
    triangle.is_triangle(opened),
    history.fills(entries, opened, now)
  require history.are_outlooks(outlooks, opened, entries, first, now, settings)
  require opened[0].forecasts == []
  require every age in 1..opened.size {
    history.are_as_made(opened[age].forecasts, entries, first, settings, now - age, age - 1)
  }

  require every age, row in rows { has_noted(row, opened[age], age, outlooks[age]) }

  claim every age, row in rows {
    history.are_as_made(row.forecasts, entries, first, settings, now - age, age)
  }

  prove every age in 1..rows.size {
    history.are_as_made(rows[age].forecasts, entries, first, settings, now - age, age)
  } by {
    history.row_is_exact(entries, opened, now, age, longest)
    prove opened[age].counts.sum() == history.count_by(entries, now - age, age - 1)
    projection.ended_delays_decide(
      outlooks[age],
      age - 1,
      opened[age].counts.sum(),
      history.chosen_for(entries, first, now, settings, now - age),
      settings.min_evidence,
    )
    history.one_more_forecast(
      rows[age].forecasts,
      opened[age].forecasts,
      entries,
      first,
      settings,
      now - age,
      age - 1,
    )
  }
}

// A report or a withdrawal changes no folded factor, no score and no forecast already made.
proof fn adding_keeps_the_past(tracker: Tracker, report: Report) {
  spec entry = Entry { report, added: tracker.now }
  spec entries = tracker.accepted + [entry]
  spec first = tracker.first_period
  spec settings = tracker.settings

  require tracker.allows_periods(report, tracker.now)

  claim history.is_folded(tracker.folded, entries, first, tracker.oldest())
  claim history.are_folded(tracker.places, entries, first, tracker.oldest()) by {
    history.adding_keeps_places(
      tracker.places,
      tracker.accepted,
      entry,
      first,
      tracker.oldest(),
      settings.longest_delay,
    )
  }

  claim history.are_scored(
    tracker.scores,
    tracker.places,
    entries,
    first,
    tracker.oldest(),
    settings,
  ) by {
    history.adding_keeps_scores(
      tracker.scores,
      tracker.places,
      tracker.accepted,
      entry,
      first,
      tracker.oldest(),
      settings,
    )
  }

  claim every age, row in tracker.rows {
    history.are_as_made(row.forecasts, entries, first, settings, tracker.now - age, age)
  } by {
    history.has_no_hindsight(
      row.forecasts,
      tracker.accepted,
      entry,
      first,
      settings,
      tracker.now - age,
      age,
    )
  }

  history.keeps_settled(tracker.accepted, entry, first, tracker.oldest(), settings.longest_delay)
}

// Nor does it change the periods that have been returned as settled.
proof fn adding_keeps_the_settled(tracker: Tracker, report: Report, settled: [Settled], from: Int) {
  spec entry = Entry { report, added: tracker.now }
  spec entries = tracker.accepted + [entry]
  spec first = tracker.first_period
  spec settings = tracker.settings
  spec longest = settings.longest_delay

  require tracker.allows(report, tracker.now), first <= from, tracker.has_forecasts_of(settled)
  require history.lists_settled(settled, tracker.accepted, from, tracker.oldest(), longest)

  claim history.lists_settled(settled, entries, from, tracker.oldest(), longest)
  claim every each in settled {
    history.are_as_made(each.forecasts, entries, first, settings, each.period, longest)
  } by {
    history.has_no_hindsight(
      each.forecasts, tracker.accepted, entry, first, settings, each.period, longest,
    )
  }
}

// After a triangle with no counts or forecasts, rows of zeros are right at any later period, and so
// are the same folded factors and scores.
proof fn skipping_loses_nothing(tracker: Tracker, period: Int, rows: [Row]) {
  spec entries = tracker.accepted
  spec first = tracker.first_period
  spec now = tracker.now
  spec settings = tracker.settings
  spec longest = settings.longest_delay
  spec oldest = max(first, period - longest)

  require tracker.is_idle(), now < period
  require triangle.is_triangle(rows), rows.size == period - oldest + 1
  require rows.sum(row => row.counts.sum()) == 0, every row in rows { row.forecasts == [] }

  claim history.is_empty_from(entries, tracker.oldest(), longest)
  claim history.fills(entries, rows, period) by {
    history.empty_fills(entries, rows, now, tracker.oldest(), period, longest)
  }

  claim history.total_by(entries, oldest, period + 1, longest) == 0
  claim history.total_by(entries, first, oldest, longest) == tracker.tally.settled
  claim history.is_folded(tracker.folded, entries, first, oldest)
  claim history.are_folded(tracker.places, entries, first, oldest) by {
    history.skipping_keeps_places(tracker.places, entries, first, tracker.oldest(), oldest, longest)
  }

  claim every age, row in rows {
    history.are_as_made(row.forecasts, entries, first, settings, period - age, age)
  }

  claim history.are_scored(tracker.scores, tracker.places, entries, first, oldest, settings)

  prove every later: Int {
    every delay in 0..=longest {
      if later >= tracker.oldest() { history.count_by(entries, later, delay) == 0 }
    }
  } by {
    count_is_exact(tracker, later)
    history.counts_grow(entries, now, later, delay, longest)
  }

  history.empty_periods_teach_nothing(entries, oldest, oldest, period + 1, longest)
  history.empty_periods_teach_nothing(entries, first, tracker.oldest(), oldest, longest)
  prove every later: Int {
    every delay in 0..longest {
      if later >= tracker.oldest() {
        history.projected_then(entries, first, settings, later, delay) is none
      }
    }
  } by {
    // The delays that have ended left no forecast, and the rest have no count to project.
    prove later > now or tracker.rows[now - later].forecasts == []
    history.empty_stays_unprojected(entries, now, first, settings, later, delay)
  }

  history.skipping_keeps_scores(
    tracker.scores,
    tracker.places,
    entries,
    first,
    tracker.oldest(),
    oldest,
    settings,
  )
}

// The last row of a full triangle has all that will ever be counted for its period.
proof fn oldest_is_complete(tracker: Tracker) {
  spec entries = tracker.accepted
  spec first = tracker.first_period
  spec now = tracker.now
  spec oldest = tracker.oldest()
  spec longest = tracker.settings.longest_delay
  spec row = tracker.rows[longest]

  require tracker.rows.size > longest

  claim every delay in 0..=longest {
    row.counts[..delay + 1].sum() == history.count_by(entries, oldest, delay)
  }

  claim row.counts.sum() == tracker.reported_for(oldest)
  claim tracker.tally.settled + row.counts.sum()
    == history.total_by(entries, first, oldest + 1, longest)
  claim tracker.tally.recent - row.counts.sum()
    == history.total_by(entries, oldest + 1, now + 1, longest)

  history.row_is_exact(entries, tracker.rows, now, longest, longest)
}

// Once that row has been added to the factors and scores, they're those of one more settled period.
proof fn settling_adds_the_oldest(
  tracker: Tracker,
  folded: Folded,
  scores: [Score],
  places: [Place],
) {
  spec entries = tracker.accepted
  spec first = tracker.first_period
  spec settings = tracker.settings
  spec longest = settings.longest_delay
  spec oldest = tracker.oldest()
  spec row = tracker.rows[longest]
  spec total = tracker.tally.settled + row.counts.sum()

  require tracker.rows.size > longest, folded.has_added(tracker.folded, row.counts)
  require scoring.has_recorded(scores, tracker.scores, row.forecasts, row.counts.sum())
  require cycles.has_settled(places, tracker.places, oldest, row)

  claim folded.is_within(longest, total) and cycles.are_within(places, longest, total)
  claim places.size == settings.cycle and cycles.scores_add_up(places, scores)
  claim history.is_folded(folded, entries, first, oldest + 1)
  claim history.are_folded(places, entries, first, oldest + 1)
  claim history.are_scored(scores, places, entries, first, oldest + 1, settings)

  oldest_is_complete(tracker)
  cycles.settling_stays_within(places, tracker.places, oldest, row, tracker.tally.settled)
  cycles.scores_still_add_up(places, tracker.places, scores, tracker.scores, oldest, row)
  history.settling_keeps_folded(folded, tracker.folded, entries, first, oldest, row.counts)
  history.settling_keeps_places(places, tracker.places, entries, first, oldest, row)
  history.settling_keeps_scores(
    scores, tracker.scores, places, tracker.places, entries, first, settings, oldest, row,
  )
}

// A period's counts follow from the reports of its place alone.
proof fn counts_are_its_places(tracker: Tracker, period: Int) {
  spec age = tracker.now - period
  spec own = tracker.accepted_at(period)
  spec cycle = tracker.settings.cycle
  spec longest = tracker.settings.longest_delay

  require 0 <= age < tracker.rows.size

  claim tracker.reported_for(period) == history.count_by(own, period, longest)
  claim age == 0 or tracker.rows[age].counts[..age].sum() == history.count_by(own, period, age - 1)

  history.row_is_exact(tracker.accepted, tracker.rows, tracker.now, age, longest)
  history.place_has_its_periods(tracker.accepted, place_in(period, cycle), cycle, period, age - 1)
}

// A place never has evidence that all of the periods together lack.
proof fn overall_evidence_decides(tracker: Tracker, period: Int) {
  spec own = tracker.learned_from(tracker.accepted_at(period), :started)
  spec overall = tracker.learned_from(tracker.accepted, :started)
  spec least = tracker.settings.min_evidence
  spec ended = tracker.now - period - 1
  spec cycle = tracker.settings.cycle

  require tracker.first_period <= period <= tracker.now

  claim projection.has_history(projection.chosen(own, overall, least), ended, least)
    == projection.has_history(overall, ended, least)

  prove own == tracker.place_growth_factors(period) and overall == tracker.growth_factors()
  prove every delay, factor in own {
    factor.earlier <= overall[delay].earlier and factor.periods <= overall[delay].periods
  } by {
    history.place_has_no_more_evidence(
      tracker.accepted,
      tracker.now,
      place_in(period, cycle),
      cycle,
      tracker.first_period,
      tracker.now - delay - 1,
      delay,
    )
  }
}

proof fn same_counts_teach_alike(a: Tracker, b: Tracker, period: Int, basis: Basis) {
  spec own_a = a.accepted_at(period)
  spec own_b = b.accepted_at(period)
  spec cycle = a.settings.cycle
  spec longest = a.settings.longest_delay

  require differ_only_in_mistakes(a, b)

  claim a.learned_from(a.accepted, basis) == b.learned_from(b.accepted, basis)
  claim a.learned_from(own_a, basis) == b.learned_from(own_b, basis)

  prove every other in a.first_period..=a.now {
    every delay in 0..=longest {
      history.count_by(own_a, other, delay) == history.count_by(own_b, other, delay)
    }
  } by {
    history.place_has_its_periods(a.accepted, place_in(period, cycle), cycle, other, delay)
    history.place_has_its_periods(b.accepted, place_in(period, cycle), cycle, other, delay)
  }

  history.same_counts_give_same_factors(
    a.accepted, b.accepted, a.first_period, a.now, longest, basis,
  )
  history.same_counts_give_same_factors(own_a, own_b, a.first_period, a.now, longest, basis)
}

proof fn same_counts_fill_alike(a: Tracker, b: Tracker, period: Int) {
  spec age = a.now - period

  require differ_only_in_mistakes(a, b), 0 <= age < a.rows.size

  claim a.rows[age].counts[..age].sum() == b.rows[age].counts[..age].sum()

  history.counts_add_up(a.accepted, a.now, a.rows[age].counts, period, age - 1)
  history.counts_add_up(b.accepted, b.now, b.rows[age].counts, period, age - 1)
}

// Nothing in a tracker depends on which calls gave it its history.
proof fn history_decides(a: Tracker, b: Tracker) {
  spec entries = a.accepted
  spec first = a.first_period
  spec settings = a.settings

  require settings == b.settings, first == b.first_period, a.now == b.now, entries == b.accepted

  claim identical(a, b)

  prove every age, row in a.rows { row == b.rows[age] } by {
    history.forecasts_are_unique(
      row.forecasts,
      b.rows[age].forecasts,
      entries,
      first,
      settings,
      a.now - age,
      age,
    )
  }

  history.scores_are_unique(a.scores, b.scores, entries, first, a.oldest(), settings, 0, 1)
  prove every at, place in a.places { place == b.places[at] } by {
    history.folded_are_unique(
      place.folded,
      b.places[at].folded,
      history.of_place(entries, at, settings.cycle),
      first,
      a.oldest(),
    )
    history.scores_are_unique(
      place.scores,
      b.places[at].scores,
      entries,
      first,
      a.oldest(),
      settings,
      at,
      settings.cycle,
    )
  }
}
