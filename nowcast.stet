// Estimates the eventual totals of recent periods, whose reports are still coming in.
//
// A period is a day, a week or any other unit, and the caller numbers them consecutively. A
// report's delay is the number of periods from when it happened to when it was reported.
//
// This file has a tracker's public types and calls. Their private workings are in tracker/, and the
// terms that their claims use are in terms.stet and history.stet.

pub module

must only panic explicitly

part tracker/accepting, tracker/advancing, tracker/estimating, tracker/replaying
part terms, laws, proofs/nowcast

import ./cycles { Place, place_in }
import ./growth { Basis, Folded }
import ./history { Entry }
import ./projection
import ./scoring
import ./triangle { Row }

pub type Count = triangle.Count
pub type Cycle = cycles.Cycle
pub type GrowthFactor = growth.GrowthFactor
pub type Positive = projection.Positive
pub type Evidence = projection.Evidence
pub type Outlook = projection.Outlook
pub type Projection = projection.Projection
pub type Reason = projection.Reason
pub type Forecast = scoring.Forecast
pub type Score = scoring.Score
pub type Total = scoring.Total

pub data Settings {
  // Reports that take longer than this many periods are tallied separately.
  longest_delay: Size,
  min_evidence: Evidence = Evidence {},
  // How many periods it takes for the pattern of reporting to repeat, such as 7 for days. Periods
  // that are a whole number of cycles apart have the same place, and each place learns by itself.
  cycle: Cycle = 1,
}

// Says that `count` things happened in one period, and were reported in the same or a later one.
pub data Report { happened: Int, reported: Int, count: Int }

pub table Refusal   | message: Str {
  negative_count    | "its count is negative"
  reported_too_soon | "it was reported before it happened"
  in_the_future     | "the tracker hasn't advanced to the period that it was reported in"
  already_settled   | "its period's final count has already been given"
  total_too_large   | "the total of all counts wouldn't fit in an Int"
  more_than_held    | "it's more than the tracker holds for those two periods"
}

pub data Refused { report: Report, reason: Refusal }

Refused is Shown {
  fn text(self) -> Text {
    "can't add the report for period {@report.happened}, made in {@report.reported}: "
      + @reason.message
  }
}

pub data WithdrawalRefused { withdrawal: Report, reason: Refusal }

WithdrawalRefused is Shown {
  fn text(self) -> Text {
    Report { happened, reported, count } = @withdrawal
    "can't make the withdrawal of {count} for period {happened}, reported in {reported}: "
      + @reason.message
  }
}

// Every count that was accepted, and hasn't been withdrawn, is in exactly one of these.
pub data Tally {
  recent: Count = 0,        // In periods that can still get reports.
  settled: Count = 0,       // In periods that have left the triangle.
  too_late: Count = 0,      // Reported after more than the longest delay.
  before_start: Count = 0,  // Reported in time, but for a period before the tracker's first.
}

pub spec fn Tally.total(self) -> Int { @recent + @settled + @too_late + @before_start }

pub type Tracker {
  pub readonly settings: Settings,
  pub readonly first_period: Int,
  // The period in progress. Reporting has ended for all of the periods before it.
  pub readonly now: Int,
  pub readonly tally: Tally,
  // How earlier projections held up, indexed by the delay that had just ended when they were made.
  pub readonly scores: List<Score>,
  // Indexed by age, so the row for `now` comes first.
  rows: List<Row>,
  // Whether any row has a forecast. It's kept so that skipping an empty stretch reads no rows.
  has_unscored: Bool,
  // With `scores`, this is for all settled periods what a `Place` is for its own. They can't be
  // kept as one, since callers read `scores` as a field of the tracker.
  folded: Folded,
  // Indexed by `cycles.place_of`.
  places: List<Place>,
  // Every report and withdrawal that was accepted, in order. Only proofs have this, so it takes no
  // time or memory.
  accepted: ProofOnly<List<Entry>>,
}
  claim @first_period <= @now
  claim @rows.size == min(@now - @first_period, @settings.longest_delay) + 1
  claim triangle.is_triangle(@rows)
  claim @has_unscored == @rows.any(row => not row.forecasts.is_empty())
  claim @tally.recent == @rows.sum(row => row.counts.sum())
  claim @tally.total() <= Int.max_value()
  claim @scores.size == @settings.longest_delay and @places.size == @settings.cycle
  claim @folded.is_within(@settings.longest_delay, @tally.settled)
  claim cycles.are_within(@places, @settings.longest_delay, @tally.settled)
  claim cycles.scores_add_up(@places, @scores)
  // All that it knows follows from the reports and withdrawals that it has accepted.
  claim history.is_well_formed(@accepted, @now)
  claim history.fills(@accepted, @rows, @now)
  claim history.is_folded(@folded, @accepted, @first_period, @oldest())
  claim history.are_folded(@places, @accepted, @first_period, @oldest())
  claim every age, row in @rows {
    history.are_as_made(row.forecasts, @accepted, @first_period, @settings, @now - age, age)
  }
  claim history.are_scored(@scores, @places, @accepted, @first_period, @oldest(), @settings)
  claim @tally.recent == history.total_by(@accepted, @oldest(), @now + 1, @settings.longest_delay)
  claim @tally.settled
    == history.total_by(@accepted, @first_period, @oldest(), @settings.longest_delay)
  claim @tally.too_late == history.too_late(@accepted, @settings.longest_delay)
  claim @tally.before_start
    == history.before_start(@accepted, @first_period, @settings.longest_delay)

// `first_period` is the first one for which you have every report, and it starts as `now`.
pub fn Tracker.new(first_period: Int, settings: Settings) -> Tracker {
  claim result.now == first_period and result.first_period == first_period
  claim result.settings == settings and result.tally == Tally {}
  claim every score in result.scores { score == Score {} }
  claim every place in result.places { place.scores == result.scores }
  claim result.observed(first_period) == 0 and result.accepted == []

  Tracker {
    settings,
    first_period,
    now: first_period,
    tally: Tally {},
    scores: List.filled(settings.longest_delay, Score {}),
    rows: [Row {}],
    has_unscored: false,
    folded: Folded.new(settings.longest_delay),
    places: List.filled(settings.cycle, Place.new(settings.longest_delay)),
    accepted: proof_only([]),
  }
}

// Returns the count that has arrived for a period, or none if it isn't in the triangle, which has
// `now` and the `longest_delay` periods before it.
pub fn Tracker.observed(self, period: Int) -> Count? {
  claim (result is not none)
    == (max(@first_period, @now - @settings.longest_delay) <= period <= @now)
  claim if result is some(count) { count == @reported_for(period) }

  row = try @rows.get(try @now.checked_sub(period))
  proof history.row_is_exact(@accepted, @rows, @now, @now - period, @settings.longest_delay)
  row.total()
}

// Returns a factor for each delay below the longest, which compares it with the next delay. It
// leaves out the periods that had no count yet, since those aren't projected.
pub fn Tracker.growth_factors(self) -> List<GrowthFactor> {
  claim result.size == @settings.longest_delay

  // A period is used from when its delay `delay + 1` has ended, whether or not it's been folded.
  claim every delay, factor in result {
    history.is_learned(factor, @accepted, @first_period, @now - delay - 1, delay, :started)
  }

  claim result == @learned_from(@accepted, :started)

  // It never promises more growth than one of its own periods has shown.
  claim every delay, factor in result {
    history.is_no_steeper(factor, @accepted, @first_period, @now - delay - 1, delay)
  } by {
    history.some_period_is_as_steep(factor, @accepted, @now, @first_period, @now - delay - 1, delay)
  }

  // Nothing is left out if every period that has a count had some of it at delay 0.
  claim every delay, factor in result {
    if history.start_at_once(@accepted, @first_period, @now, @settings.longest_delay) {
      history.is_learned(factor, @accepted, @first_period, @now - delay - 1, delay, :every_period)
    }
  } by {
    history.none_is_left_out(
      @accepted,
      @now,
      @first_period,
      @now - delay - 1,
      delay,
      @settings.longest_delay,
    )
  }

  @overall_factors(:started)
}

// Returns the share of a final count that has usually arrived by the end of each delay, from 0 to
// the longest, or none where there's too little evidence. It describes all reports, even those of
// periods that started with nothing, so it can be lower than a projection's completeness.
pub fn Tracker.usual_completeness(self) -> List<F64?> {
  spec of_every_period = @learned_from(@accepted, :every_period)

  claim projection.is_usual(result, of_every_period, @settings.min_evidence)

  // So not even its rounding depends on anything else, such as the cycle.
  claim identical(result, projection.usual_completeness(of_every_period, @settings.min_evidence))

  projection.usual_completeness(@overall_factors(:every_period), @settings.min_evidence)
}

// Like `growth_factors`, but from just the periods that have the same place as `period`, which can
// be any period, past or future. They're as learned, with or without enough evidence.
pub fn Tracker.place_growth_factors(self, period: Int) -> List<GrowthFactor> {
  spec own = @accepted_at(period)

  claim result == @learned_from(own, :started)
  claim every delay, factor in result {
    history.is_learned(factor, own, @first_period, @now - delay - 1, delay, :started)
  }

  claim every delay, factor in result {
    history.is_no_steeper(factor, own, @first_period, @now - delay - 1, delay)
  } by {
    history.some_period_is_as_steep(factor, own, @now, @first_period, @now - delay - 1, delay)
  }

  claim every delay, factor in result {
    if history.start_at_once(own, @first_period, @now, @settings.longest_delay) {
      history.is_learned(factor, own, @first_period, @now - delay - 1, delay, :every_period)
    }
  } by {
    history.none_is_left_out(own, @now, @first_period, @now - delay - 1, delay, result.size)
  }

  proof history.place_is_well_formed(
    @accepted,
    @now,
    place_in(period, @settings.cycle),
    @settings.cycle,
  )
  @own_factors(period, :started)
}

// Like `usual_completeness`, but from just the periods that have the same place as `period`. It
// never borrows, so it's none where the place has too little evidence.
pub fn Tracker.place_usual_completeness(self, period: Int) -> List<F64?> {
  spec of_every_period = @learned_from(@accepted_at(period), :every_period)

  claim projection.is_usual(result, of_every_period, @settings.min_evidence)
  claim identical(result, projection.usual_completeness(of_every_period, @settings.min_evidence))

  projection.usual_completeness(@own_factors(period, :every_period), @settings.min_evidence)
}

// Like `scores`, but for just the periods that have the same place as `period`, whether or not
// their forecasts borrowed.
pub fn Tracker.place_scores(self, period: Int) -> List<Score> {
  claim result == @places[place_in(period, @settings.cycle)].scores

  @places[cycles.place_of(period, @settings.cycle)].scores
}

pub data Estimate { period: Int, observed: Count, outlook: Outlook }

// Returns an estimate for each period in the triangle, oldest first, so the last is for `now`.
pub fn Tracker.estimates(self) -> List<Estimate> {
  claim result.size == min(@now - @first_period, @settings.longest_delay) + 1
  claim every at, estimate in result {
    estimate.period == @now - (result.size - 1 - at) and @is_sound(estimate)
  }

  proof factors_are_current(@folded, @places, @rows, @accepted, @first_period, @now, @settings)
  outlooks = cycles.outlooks(@places, @rows, @now, @growth_factors(), @settings.min_evidence)
  List.filled_by(@rows.size, at => @estimate(@rows.size - 1 - at, outlooks))
}

// Counts a report. Reports add up, so one that's added twice is counted twice.
pub fn Tracker.add(edit self, report: Report) fails Refused {
  spec is_late = report.reported - report.happened > (old @settings).longest_delay
  spec is_early = not is_late and report.happened < (old @first_period)
  spec is_counted = not is_late and not is_early

  claim succeeds == (old self).accepts([report], old @now)
  claim if fails { identical(self, old self) }
  claim if fails Refused(refused) { (old self).is_reason_true(refused, [report], old @now) }

  // It joins the history, from which a tracker's own claims give each period's count at each delay.
  claim if succeeds { @accepted == old @accepted + [Entry { report, added: @now }] }
  claim identical(self, Tracker { ..old self, tally: @tally, rows: @rows, accepted: @accepted })

  // It goes in just one tally, and if it's too late or before the start, nothing else changes.
  claim if succeeds {
    @tally.too_late == old @tally.too_late + (if is_late { report.count } else { 0 })
      and @tally.before_start == old @tally.before_start + (if is_early { report.count } else { 0 })
      and @tally.recent == old @tally.recent + (if is_counted { report.count } else { 0 })
      and @tally.settled == old @tally.settled
  }

  claim is_counted or identical(self, Tracker { ..old self, tally: @tally, accepted: @accepted })

  if @refusal(report) is some(reason) { fail Refused { report, reason } }
  @accept(report)
}

// Takes back all or part of what was added for just these two periods. From then on it's as if that
// count had never been added, except that forecasts already made are still scored as they were.
pub fn Tracker.withdraw(edit self, withdrawal: Report) fails WithdrawalRefused {
  spec entry = history.withdrawn(withdrawal, old @now)

  claim fails == ((old self).withdrawal_refusal(withdrawal) is not none)
  claim succeeds
    == ((old self).allows(withdrawal, old @now)
      and withdrawal.count <= (old self).held_for(withdrawal))
  claim if fails { identical(self, old self) }
  claim if fails WithdrawalRefused(refused) {
    refused.withdrawal == withdrawal
      and (old self).is_withdrawal_reason_true(withdrawal, refused.reason)
  }

  claim if succeeds { @accepted == old @accepted + [entry] }
  claim if succeeds { @tally.recent == old @tally.recent - withdrawal.count }
  claim @tally == Tally { ..old @tally, recent: @tally.recent }
  claim identical(self, Tracker { ..old self, tally: @tally, rows: @rows, accepted: @accepted })

  // It comes out of just its own period and delay, and no forecast changes.
  claim if succeeds {
    every age, row in @rows {
      row.forecasts == (old @rows)[age].forecasts and every delay, count in row.counts {
        count == (old @rows)[age].counts[delay] - withdrawal.count_at(@now - age, delay)
      }
    }
  }

  claim never allocates

  if @withdrawal_refusal(withdrawal) is some(reason) {
    fail WithdrawalRefused { withdrawal, reason }
  }

  proof adding_keeps_the_past(self, entry.report)
  proof history.stays_well_formed(@accepted, entry)

  // A count of 0 is accepted even for periods that the triangle doesn't have.
  Report { happened, reported, count } = withdrawal
  if count > 0 {
    @rows[@now - happened].counts[reported - happened] -= count
    @tally.recent -= count
  }

  @accepted = proof_only(@accepted + [entry])
}

// A period that can get no more reports, and has left the triangle.
pub data Settled { period: Int, count: Count, forecasts: List<Forecast> }

// Makes `period` the one in progress, which says that reporting has ended for those before it. It
// does nothing if the tracker is already there, or past it.
//
// Returns the periods that this settles, oldest first, apart from those whose count is 0.
pub fn Tracker.advance_to(edit self, period: Int) -> ignorable List<Settled> {
  claim @now == max(old @now, period)
  claim @accepted == old @accepted
  claim @settings == old @settings and @first_period == old @first_period
  claim @tally.settled == old @tally.settled + result.sum(each => each.count)
  claim @tally.total() == (old @tally).total()
  claim history.lists_settled(
    result,
    @accepted,
    (old self).oldest(),
    @oldest(),
    @settings.longest_delay,
  )
  claim @has_forecasts_of(result)
  claim terminates

  var settled = List<Settled>()
  while @now < period and not @is_idle() {
    // The claims above hold of the periods that have been passed so far.
    invariant old @now <= @now <= max(old @now, period)
    invariant @accepted == old @accepted
    invariant @settings == old @settings and @first_period == old @first_period
    invariant @tally.settled == old @tally.settled + settled.sum(each => each.count)
    invariant history.lists_settled(
      settled,
      @accepted,
      (old self).oldest(),
      @oldest(),
      @settings.longest_delay,
    )
    invariant @has_forecasts_of(settled)
    decreases period - @now

    if @advance_once() is some(oldest) and oldest.count > 0 { settled.push(oldest) }
  }

  if @now < period { @skip_to(period) }
  proof same_reports_keep_the_total(self, old self)
  settled
}

// Adds reports as if each had come in when it says it did, and ends by advancing to `now`. They can
// be in any order. This makes and scores the projections that would have been made along the way,
// so it's also a backtest. If any report is refused, nothing changes.
//
// Returns the periods that this settles, as `advance_to` does. They take memory in proportion to
// the history, so use `catch_up` if you don't need them.
pub fn Tracker.replay(edit self, reports: [Report], now: Int) -> ignorable List<Settled>
    fails Refused {
  spec longest = old @settings.longest_delay

  claim if succeeds { @has_replayed(old self, reports, now) }
  claim if fails Refused(refused) { @has_refused_replay(old self, reports, now, refused) }
  claim if succeeds {
    every period: Int {
      @reported_for(period)
        == (old self).reported_for(period) + reports.sum(report => report.count_by(period, longest))
    }
  }

  claim if succeeds {
    history.lists_settled(result, @accepted, (old self).oldest(), @oldest(), longest)
  }

  claim if succeeds { @has_forecasts_of(result) }

  settled = @add_as_made(reports, now, keeps_settled: true)
  prove every period: Int {
    @reported_for(period)
      == (old self).reported_for(period) + reports.sum(report => report.count_by(period, longest))
  } by {
    history.order_is_ignored(
      old @accepted,
      reports,
      in_order_made(reports),
      old @now,
      period,
      longest,
    )
  }

  settled
}

// Does just what `replay` does, but keeps none of the periods that settle, so it's the way to
// restart from a long history.
pub fn Tracker.catch_up(edit self, reports: [Report], now: Int) fails Refused {
  claim if succeeds { @has_replayed(old self, reports, now) }
  claim if fails Refused(refused) { @has_refused_replay(old self, reports, now, refused) }

  _ = @add_as_made(reports, now, keeps_settled: false)
}
