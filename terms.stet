// The terms that a tracker's claims are written in. None of this is ever built.
part of nowcast

pub spec fn Report.delay(self) -> Int { @reported - @happened }

// The oldest period in the triangle. Those from `first_period` up to it are settled.
pub spec fn Tracker.oldest(self) -> Int { max(@first_period, @now - @settings.longest_delay) }

// The sum of the reports that were accepted for a period in time, less what was withdrawn.
pub spec fn Tracker.reported_for(self, period: Int) -> Int {
  history.count_by(@accepted, period, @settings.longest_delay)
}

// The reports that were accepted for the periods with the same place as this one.
spec fn Tracker.accepted_at(self, period: Int) -> [Entry] {
  history.of_place(@accepted, place_in(period, @settings.cycle), @settings.cycle)
}

// The growth factors that follow, as of `now`, from just these reports.
spec fn Tracker.learned_from(self, entries: [Entry], basis: Basis) -> [GrowthFactor] {
  history.factors(entries, @first_period, @now, @settings.longest_delay, basis)
}

// Whether a report or a withdrawal makes sense, has been made by `latest`, and leaves the settled
// periods as they are.
pub spec fn Tracker.allows(self, report: Report, latest: Int) -> Bool {
  report.count >= 0 and @allows_periods(report, latest)
}

// Whether all of these reports are allowed, and there's room for their counts together.
pub spec fn Tracker.accepts(self, reports: [Report], latest: Int) -> Bool {
  (every report in reports { @allows(report, latest) })
    and @tally.total() + reports.sum(report => report.count) <= Int.max_value()
}

spec fn Tracker.allows_periods(self, report: Report, latest: Int) -> Bool {
  report.happened <= report.reported <= latest
    and (report.delay() > @settings.longest_delay
      or not (@first_period <= report.happened < @oldest()))
}

// What was added for a withdrawal's two periods and hasn't been withdrawn, unless it was too late
// or before the start.
pub spec fn Tracker.held_for(self, withdrawal: Report) -> Int {
  if withdrawal.delay() > @settings.longest_delay or withdrawal.happened < @first_period {
    return 0
  }

  history.count_at(@accepted, withdrawal.happened, withdrawal.delay())
}

// Whether a reason is one that reports and withdrawals have in common, and is true of this one.
spec fn Tracker.is_common_reason_true(self, report: Report, reason: Refusal, latest: Int) -> Bool {
  would_change_settled =
    0 <= report.delay() <= @settings.longest_delay and @first_period <= report.happened < @oldest()
  (reason is :negative_count and report.count < 0)
    or (reason is :reported_too_soon and report.delay() < 0)
    or (reason is :in_the_future and report.reported > latest)
    or (reason is :already_settled and would_change_settled)
}

// Whether `refused` names one of the reports that were offered, and gives a reason that's true.
pub spec fn Tracker.is_reason_true(self, refused: Refused, offered: [Report], latest: Int) -> Bool {
  total = @tally.total() + offered.sum(each => max(each.count, 0))
  offered.has(refused.report)
    and (@is_common_reason_true(refused.report, refused.reason, latest)
      or (refused.reason is :total_too_large and total > Int.max_value()))
}

// Whether a reason is true of a withdrawal. Those that it has in common with reports come first,
// and it gets the same one that a report would.
pub spec fn Tracker.is_withdrawal_reason_true(self, withdrawal: Report, reason: Refusal) -> Bool {
  if @allows(withdrawal, @now) {
    reason is :more_than_held and withdrawal.count > @held_for(withdrawal)
  } else {
    @is_common_reason_true(withdrawal, reason, @now) and @refusal(withdrawal) == reason
  }
}

// Whether it's `before` with each report accepted once, in the period that it was made in unless
// that one had ended, and then advanced to `now`.
pub spec fn Tracker.has_replayed(self, before: Tracker, reports: [Report], now: Int) -> Bool {
  @now == max(before.now, now)
    and before.accepts(reports, @now)
    and @settings == before.settings
    and @first_period == before.first_period
    and @accepted == before.accepted + history.as_if_live(in_order_made(reports), before.now)
    and @tally.total() == before.tally.total() + reports.sum(report => report.count)
}

// Whether it's `before` unchanged, which couldn't accept the reports for the reason given.
pub spec fn Tracker.has_refused_replay(
  self,
  before: Tracker,
  reports: [Report],
  now: Int,
  refused: Refused,
) -> Bool {
  last = max(before.now, now)
  identical(self, before)
    and not before.accepts(reports, last)
    and before.is_reason_true(refused, reports, last)
    and before.replay_refusal(in_order_made(reports), now) == refused
}

// What a report adds to one period by the end of a delay.
pub spec fn Report.count_by(self, period: Int, delay: Int) -> Int {
  if @happened == period and @delay() <= delay { @count } else { 0 }
}

// What a report adds to one period at one delay.
pub spec fn Report.count_at(self, period: Int, delay: Int) -> Int {
  if @happened == period and @reported == period + delay { @count } else { 0 }
}

// Whether each settled period has just the projections that were made for it at the time.
pub spec fn Tracker.has_forecasts_of(self, settled: [Settled]) -> Bool {
  every each in settled {
    history.are_as_made(
      each.forecasts, @accepted, @first_period, @settings, each.period, @settings.longest_delay,
    )
  }
}

// Whether an estimate has the exact count, and any projection is at least that and has evidence.
pub spec fn Tracker.is_sound(self, estimate: Estimate) -> Bool {
  age = @now - estimate.period
  least = @settings.min_evidence
  own = @learned_from(@accepted_at(estimate.period), :started)
  chosen = projection.chosen(own, @learned_from(@accepted, :started), least)
  0 <= age < @rows.size
    and estimate.observed == @reported_for(estimate.period)
    and (if estimate.outlook is :projected(projected) {
      projected.final >= estimate.observed
        and projected.final == estimate.observed + projected.still_expected
        and 0.0 <= projected.completeness <= 1.0
        and projection.is_completeness(projected.completeness, estimate.observed, projected.final)
        and projected.borrowed == projection.lacking(own, age - 1, least)
    })
    and projection.is_outlook(
      estimate.outlook,
      age,
      @rows[age].counts[..age].sum(),
      estimate.observed,
      chosen,
      least,
    )
}
