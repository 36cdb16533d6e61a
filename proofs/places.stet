// Lemmas about the reports of one place.
part of history

// A place has all of its own periods' counts, and none of the others'.
pub proof fn place_has_its_periods(
  entries: [Entry],
  place: Int,
  cycle: Int,
  period: Int,
  delay: Int,
) {
  spec own = of_place(entries, place, cycle)
  spec is_own = place_in(period, cycle) == place

  claim count_at(own, period, delay) == if is_own { count_at(entries, period, delay) } else { 0 }
  claim count_by(own, period, delay) == if is_own { count_by(entries, period, delay) } else { 0 }
}

pub proof fn place_is_well_formed(entries: [Entry], now: Int, place: Int, cycle: Int) {
  require is_well_formed(entries, now)

  claim is_well_formed(of_place(entries, place, cycle), now)

  spec own = of_place(entries, place, cycle)
  prove every entry in own {
    count_at(own, entry.report.happened, entry.report.delay()) >= 0
  } by {
    place_has_its_periods(entries, place, cycle, entry.report.happened, entry.report.delay())
  }
}

pub proof fn only_place_has_all(entries: [Entry]) { claim of_place(entries, 0, 1) == entries }

// A place's rows are the triangle that its own reports would fill.
proof fn place_fills_its_rows(entries: [Entry], rows: [Row], now: Int, place: Int, cycle: Int) {
  spec own_rows = cycles.rows_of(rows, now, place, cycle)
  spec own = of_place(entries, place, cycle)

  require triangle.is_triangle(rows), fills(entries, rows, now)

  claim triangle.is_triangle(own_rows) and fills(own, own_rows, now)

  // A row is either kept whole or emptied, just as its period's reports are.
  prove every age, row in own_rows {
    every delay, count in row.counts { count == count_at(own, now - age, delay) }
  } by {
    place_has_its_periods(entries, place, cycle, now - age, delay)
  }
}

// The factors that are worked out for a place are those of its own reports.
pub proof fn own_factors_are_learned(
  learned: [GrowthFactor],
  folded: Folded,
  entries: [Entry],
  rows: [Row],
  first: Int,
  now: Int,
  place: Int,
  cycle: Int,
  basis: Basis,
) {
  spec longest = learned.size
  spec own = of_place(entries, place, cycle)
  spec own_rows = cycles.rows_of(rows, now, place, cycle)

  require is_well_formed(entries, now), triangle.is_triangle(rows), fills(entries, rows, now)
  require first <= now, rows.size == min(now - first, longest) + 1
  require is_folded(folded, own, first, max(first, now - longest))
  require cycles.adds_own_rows(learned, folded, rows, now, place, cycle, basis)

  claim every delay, factor in learned {
    is_learned(factor, own, first, now - delay - 1, delay, basis)
  }

  claim learned == factors(own, first, now, longest, basis)

  // A place is like a whole tracker that was given just its own reports.
  place_is_well_formed(entries, now, place, cycle)
  place_fills_its_rows(entries, rows, now, place, cycle)
  prove every delay, factor in learned {
    is_learned(factor, own, first, now - delay - 1, delay, basis)
  } by {
    rows_complete_factor(factor, folded.on(basis)[delay], own, own_rows, first, now, delay, basis)
  }

  // Only one list of factors has those sums.
  learned_factors_are_unique(learned, own, first, now, basis)
}

// A report that's too late, or for another period, changes no place's folded factors.
pub proof fn adding_keeps_places(
  places: [Place],
  entries: [Entry],
  entry: Entry,
  from: Int,
  to: Int,
  longest: Int,
) {
  require every place in places { place.has_delays(longest) }
  require are_folded(places, entries, from, to)
  require entry.report.delay() > longest or not (from <= entry.report.happened < to)

  claim are_folded(places, entries + [entry], from, to)

  prove every at, place in places {
    is_folded(place.folded, of_place(entries + [entry], at, places.size), from, to)
  } by {
    spec own = of_place(entries, at, places.size)
    prove of_place(entries + [entry], at, places.size)
      == if place_in(entry.report.happened, places.size) == at { own + [entry] } else { own }
    keeps_settled(own, entry, from, to, longest)
  }
}

// Nor does a stretch of empty periods.
pub proof fn skipping_keeps_places(
  places: [Place],
  entries: [Entry],
  first: Int,
  from: Int,
  to: Int,
  longest: Int,
) {
  require every place in places { place.has_delays(longest) }
  require are_folded(places, entries, first, from)
  require first <= from <= to, is_empty_from(entries, from, longest)

  claim are_folded(places, entries, first, to)

  prove every at, place in places {
    is_folded(place.folded, of_place(entries, at, places.size), first, to)
  } by {
    prove every period: Int {
      every delay in 0..=longest {
        period < from or count_by(of_place(entries, at, places.size), period, delay) == 0
      }
    }

    empty_periods_teach_nothing(of_place(entries, at, places.size), first, from, to, longest)
  }
}

// A period that settles belongs in its own place's factors, and adds nothing to the others'.
pub proof fn settling_keeps_places(
  after: [Place],
  before: [Place],
  entries: [Entry],
  first: Int,
  period: Int,
  row: Row,
) {
  require every place in before { place.has_delays(row.counts.size - 1) }
  require first <= period, are_folded(before, entries, first, period)
  require cycles.has_settled(after, before, period, row)
  require every delay in 0..row.counts.size {
    row.counts[..delay + 1].sum() == count_by(entries, period, delay)
  }

  claim are_folded(after, entries, first, period + 1)

  prove every at, place in after {
    every basis: Basis {
      every delay, factor in place.folded.on(basis) {
        is_learned(factor, of_place(entries, at, after.size), first, period + 1, delay, basis)
      }
    }
  } by {
    prove is_learned(
      before[at].folded.on(basis)[delay],
      of_place(entries, at, after.size),
      first,
      period,
      delay,
      basis,
    )
    place_has_its_periods(entries, at, after.size, period, delay)
    place_has_its_periods(entries, at, after.size, period, delay + 1)
    one_more_period(of_place(entries, at, after.size), first, period, delay, basis)
  }
}

// Each period is in exactly one place.
pub proof fn places_add_up(entries: [Entry], cycle: Int, from: Int, to: Int, delay: Int) {
  spec places = range_list(0, cycle)

  require cycle >= 1
  decreases to - from

  claim places.sum(place => total_by(of_place(entries, place, cycle), from, to, delay))
    == total_by(entries, from, to, delay)
  claim places.sum(place => later_by(of_place(entries, place, cycle), from, to, delay, :started))
    == later_by(entries, from, to, delay, :started)
  claim places.sum(place => periods_by(of_place(entries, place, cycle), from, to, delay))
    == periods_by(entries, from, to, delay)

  if from < to {
    places_add_up(entries, cycle, from, to - 1, delay)
    one_more_period(entries, from, to - 1, delay, :started)
    one_place_gains(entries, cycle, cycle, from, to - 1, delay)
  }
}

// The first `count` places gain what one more period has, if it's in one of them.
proof fn one_place_gains(entries: [Entry], cycle: Int, count: Int, from: Int, to: Int, delay: Int) {
  spec places = range_list(0, count)
  spec is_among = place_in(to, cycle) < count

  require from <= to, count >= 0
  decreases count

  claim places.sum(place => total_by(of_place(entries, place, cycle), from, to + 1, delay))
    == places.sum(place => total_by(of_place(entries, place, cycle), from, to, delay))
      + (if is_among { count_by(entries, to, delay) } else { 0 })
  claim places.sum(
    place => later_by(of_place(entries, place, cycle), from, to + 1, delay, :started)
  )
    == places.sum(place => later_by(of_place(entries, place, cycle), from, to, delay, :started))
      + (if is_among { grown_to(entries, to, delay) } else { 0 })
  claim places.sum(place => periods_by(of_place(entries, place, cycle), from, to + 1, delay))
    == places.sum(place => periods_by(of_place(entries, place, cycle), from, to, delay))
      + (if is_among and count_by(entries, to, delay) > 0 { 1 } else { 0 })

  if count > 0 {
    one_place_gains(entries, cycle, count - 1, from, to, delay)
    one_more_period(of_place(entries, count - 1, cycle), from, to, delay, :started)
    place_has_its_periods(entries, count - 1, cycle, to, delay)
    place_has_its_periods(entries, count - 1, cycle, to, delay + 1)
  }
}

pub proof fn place_has_no_more_evidence(
  entries: [Entry],
  now: Int,
  place: Int,
  cycle: Int,
  from: Int,
  to: Int,
  delay: Int,
) {
  spec own = of_place(entries, place, cycle)

  require is_well_formed(entries, now)
  decreases to - from

  claim total_by(own, from, to, delay) <= total_by(entries, from, to, delay)
  claim periods_by(own, from, to, delay) <= periods_by(entries, from, to, delay)

  if from < to {
    place_has_no_more_evidence(entries, now, place, cycle, from, to - 1, delay)
    one_more_period(own, from, to - 1, delay, :started)
    one_more_period(entries, from, to - 1, delay, :started)
    counts_grow(entries, now, to - 1, delay, delay)
  }
}
