// How a tracker moves on to a later period.
part of nowcast

// A triangle of zeros has nothing to project or learn from, unless a period whose count was
// withdrawn still has forecasts to score.
fn Tracker.is_idle(self) -> Bool { @tally.recent == 0 and not @has_unscored }

fn Tracker.skip_to(edit self, period: Int) {
  proved require @is_idle(), @now < period

  claim identical(self, Tracker { ..old self, now: period, rows: @rows })
  claim history.is_empty_from(@accepted, (old self).oldest(), @settings.longest_delay)

  spec before = self
  if @rows.size <= @settings.longest_delay {
    oldest_age = min(i128(period) - @first_period, @settings.longest_delay)
    triangle.extend_to(edit @rows, Size(oldest_age))
  }

  @now = period
  proof skipping_loses_nothing(before, period, @rows)
}

// Ends the period in progress. If the triangle was full, it returns the period that this settles.
fn Tracker.advance_once(edit self) -> Settled? {
  proved require @now < Int.max_value()

  claim @now == old @now + 1 and @accepted == old @accepted
  claim @settings == old @settings and @first_period == old @first_period
  claim if result is some(oldest) {
    oldest.period == (old self).oldest()
      and @oldest() == oldest.period + 1
      and oldest.count == @reported_for(oldest.period)
      and @tally.settled == old @tally.settled + oldest.count
  } else {
    @oldest() == (old self).oldest() and @tally.settled == old @tally.settled
  }

  claim if result is some(oldest) { @has_forecasts_of([oldest]) }

  // A period is only folded into the factors as its longest delay ends.
  claim if result is none {
    @folded == old @folded
  } else {
    old @rows.size == @settings.longest_delay + 1
      and @folded.has_added(old @folded, (old @rows)[@settings.longest_delay].counts)
  }

  spec before = self
  settled = if @rows.size > @settings.longest_delay {
    proof oldest_is_complete(before)
    oldest = settle_oldest(edit @rows, edit @tally, edit @folded, edit @scores, edit @places, @now)
    proof settling_adds_the_oldest(before, @folded, @scores, @places)
    some(oldest)
  } else {
    none
  }

  // The delays that open here start at 0, since no report is from the future.
  proof history.future_is_empty(@accepted, @now)
  triangle.open_period(edit @rows)
  @now += 1
  proof history.total_splits(@accepted, @oldest(), @now, @now + 1, @settings.longest_delay)

  spec opened = @rows
  proof factors_are_current(@folded, @places, @rows, @accepted, @first_period, @now, @settings)
  overall = cycles.overall_factors(@folded, @rows, @now, :started)
  outlooks = cycles.outlooks(@places, @rows, @now, overall, @settings.min_evidence)
  record_forecasts(edit @rows, outlooks)
  @has_unscored = @rows.any(row => not row.forecasts.is_empty())
  proof forecasts_are_current(@rows, opened, outlooks, @accepted, @first_period, @now, @settings)
  settled
}

// Moves the oldest row of a full triangle into what's kept of settled periods. It takes a tracker's
// fields, since the tracker's claims don't hold again until the next period has opened.
inline fn settle_oldest(
  edit rows: List<Row>,
  edit tally: Tally,
  edit folded: Folded,
  edit scores: List<Score>,
  edit places: List<Place>,
  now: Int,
) -> Settled {
  proved require rows.size >= 1, now - rows.size + 1 >= Int.min_value(), triangle.is_triangle(rows)
  proved require rows[rows.size - 1].counts.sum() <= tally.recent, tally.total() <= Int.max_value()
  proved require folded.is_within(rows.size - 1, tally.settled), scores.size == rows.size - 1
  proved require cycles.are_within(places, rows.size - 1, tally.settled)

  age = rows.size - 1
  period = now - age
  row = rows.remove(age)
  cycles.settle(edit folded, edit scores, edit places, period, row)

  count = row.total()
  tally.recent -= count
  tally.settled += count
  Settled { period, count, forecasts: row.forecasts }
}

// Notes each projection as it stands at the start of a period, so that it can be scored later.
fn record_forecasts(edit rows: List<Row>, outlooks: [Outlook]) {
  proved require outlooks.size == rows.size, triangle.is_triangle(rows)
  proved require every row in rows { row.counts.sum() <= Int.max_value() }

  claim rows.size == old rows.size and triangle.is_triangle(rows)
  claim every age, row in rows { has_noted(row, (old rows)[age], age, outlooks[age]) }

  for age in 1..rows.size {
    if outlooks[age] is :projected(made) {
      edit row = rows[age]
      row.forecasts.push(Forecast { delay: age - 1, observed: row.total(), projected: made.final })
    }
  }
}

// Whether `row` is `before` with any projection that was made as its last delay opened.
spec fn has_noted(row: Row, before: Row, age: Int, outlook: Outlook) -> Bool {
  projected: Int? = if age > 0 and outlook is :projected(made) { made.final } else { none }
  row.counts == before.counts
    and scoring.is_noted(row.forecasts, before.forecasts, age - 1, before.counts.sum(), projected)
}
