// How a tracker moves on to a later period.
part of nowcast

// A triangle of zeros has nothing to project or learn from, unless a period whose count was
// withdrawn still has forecasts to score.
fn Tracker.is_idle(self) -> Bool { @tally.recent == 0 and not @has_unscored }

fn Tracker.skip_to(edit self, period: Int) {
  proved require @is_idle(), @now < period

  claim identical(self, Tracker { ..old self, now: period, rows: @rows })
  claim history.is_empty_from(@accepted, (old self).oldest(), @settings.longest_delay)

  spec before = self
  if @rows.size <= @settings.longest_delay {
    oldest_age = min(i128(period) - @first_period, @settings.longest_delay)
    triangle.extend_to(edit @rows, Size(oldest_age))
  }

  @now = period
  proof skipping_loses_nothing(before, period, @rows)
}

fn Tracker.advance_once(edit self) -> Settled? {
  proved require @now < Int.max_value()

  claim @now == old @now + 1 and @accepted == old @accepted
  claim @settings == old @settings and @first_period == old @first_period
  claim if result is some(oldest) {
    oldest.period == (old self).oldest()
      and @oldest() == oldest.period + 1
      and oldest.count == @reported_for(oldest.period)
      and @tally.settled == old @tally.settled + oldest.count
  } else {
    @oldest() == (old self).oldest() and @tally.settled == old @tally.settled
  }

  claim if result is some(oldest) { @has_forecasts_of([oldest]) }

  // A period is only folded into the factors as its longest delay ends.
  claim if result is none {
    @folded == old @folded
  } else {
    old @rows.size == @settings.longest_delay + 1
      and @folded.has_added(old @folded, (old @rows)[@settings.longest_delay].counts)
  }

  // The delays that open here start at 0, since no report is from the future.
  proof history.future_is_empty(@accepted, @now)
  settled = if @rows.size > @settings.longest_delay {
    proof oldest_is_complete(self)
    row = @rows.remove(@settings.longest_delay)
    period = @now - @settings.longest_delay
    cycles.settle(edit @folded, edit @scores, edit @places, period, row)
    proof history.settling_keeps_folded(
      @folded,
      old @folded,
      @accepted,
      @first_period,
      period,
      row.counts,
    )
    proof cycles.settling_stays_within(@places, old @places, period, row, @tally.settled)
    proof history.settling_keeps_places(@places, old @places, @accepted, @first_period, period, row)

    count = row.total()
    proof cycles.scores_still_add_up(@places, old @places, @scores, old @scores, period, row)
    proof history.settling_keeps_scores(
      @scores,
      old @scores,
      @places,
      old @places,
      @accepted,
      @first_period,
      @settings,
      period,
      row,
    )
    @tally.recent -= count
    @tally.settled += count
    some(Settled { period, count, forecasts: row.forecasts })
  } else {
    none
  }

  triangle.open_period(edit @rows)
  @now += 1

  // The new period adds nothing to the recent total.
  proof history.total_splits(@accepted, @oldest(), @now, @now + 1, @settings.longest_delay)
  spec opened = @rows
  factors = cycles.overall_factors(@folded, @rows, @now, :started)
  proof history.only_place_has_all(@accepted)
  proof history.own_factors_are_learned(
    factors,
    @folded,
    @accepted,
    @rows,
    @first_period,
    @now,
    0,
    1,
    :started,
  )
  proof places_are_learned(@places, @rows, @accepted, @first_period, @now, @settings)
  outlooks = cycles.outlooks(@places, @rows, @now, factors, @settings.min_evidence)
  record_forecasts(edit @rows, outlooks)
  @has_unscored = @rows.any(row => not row.forecasts.is_empty())
  proof forecasts_are_current(@rows, opened, outlooks, @accepted, @first_period, @now, @settings)
  settled
}

// Notes each projection as it stands at the start of a period, so that it can be scored later.
fn record_forecasts(edit rows: List<Row>, outlooks: [Outlook]) {
  proved require outlooks.size == rows.size, triangle.is_triangle(rows)
  proved require every row in rows { row.counts.sum() <= Int.max_value() }

  claim rows.size == old rows.size and triangle.is_triangle(rows)
  claim every age, row in rows { has_noted(row, (old rows)[age], age, outlooks[age]) }

  for age in 1..rows.size {
    if outlooks[age] is :projected(made) {
      edit row = rows[age]
      row.forecasts.push(Forecast { delay: age - 1, observed: row.total(), projected: made.final })
    }
  }
}

// Whether `row` is `before` with any projection that was made as its last delay opened.
spec fn has_noted(row: Row, before: Row, age: Int, outlook: Outlook) -> Bool {
  projected: Int? = if age > 0 and outlook is :projected(made) { made.final } else { none }
  row.counts == before.counts
    and scoring.is_noted(row.forecasts, before.forecasts, age - 1, before.counts.sum(), projected)
}
