// Compares the tracker with a slow model, which keeps every report, works everything out afresh,
// and projects with exact fractions.
import big { Integer }
import nowcast {
  Estimate, Evidence, Forecast, GrowthFactor, Outlook, Projection, Report, Score, Settings, Settled,
  Tally, Tracker,
}
import random

// `added` is the period that was in progress when the report was added.
data Entry { report: Report, added: Int }

// Its first period is 0.
data Model { longest: Int, least: Evidence, now: Int = 0, entries: List<Entry> = [] }

fn delay_of(report: Report) -> Int { report.reported - report.happened }

fn Model.total(self, includes: fn(Report) -> Bool) -> Int {
  @entries.sum(entry => if includes(entry.report) { entry.report.count } else { 0 })
}

fn Model.count_by(self, period: Int, delay: Int) -> Int {
  @total(report => report.happened == period and delay_of(report) <= delay)
}

fn Model.is_settled(self, period: Int) -> Bool { 0 <= period and period + @longest < @now }

fn Model.accepts(self, report: Report) -> Bool {
  report.count >= 0
    and report.happened <= report.reported <= @now
    and (delay_of(report) > @longest or not @is_settled(report.happened))
}

fn Model.tally(self) -> Tally {
  in_time = Model { ..self, entries: @entries.filter(entry => delay_of(entry.report) <= @longest) }
  Tally {
    recent: in_time.total(report => report.happened >= 0 and not @is_settled(report.happened)),
    settled: in_time.total(report => @is_settled(report.happened)),
    too_late: @total(report => delay_of(report) > @longest),
    before_start: in_time.total(report => report.happened < 0),
  }
}

fn Model.factor(self, delay: Int) -> GrowthFactor {
  old_enough = List.filled_by(@now, period => period).filter(period => period + delay + 1 < @now)
  GrowthFactor {
    earlier: old_enough.sum(period => @count_by(period, delay)),
    later: old_enough.sum(period => @count_by(period, delay + 1)),
    periods: old_enough.count(period => @count_by(period, delay) > 0),
  }
}

fn Model.outlook(self, period: Int) -> Outlook {
  if period == @now { return :withheld(:in_progress) }
  ended = @now - period - 1
  factors = List.filled_by(@longest - ended, step => @factor(ended + step))
  if factors.any(factor => factor.periods < @least.periods or factor.earlier < @least.count) {
    return :withheld(:too_little_history)
  }

  if @count_by(period, ended) < @least.observed { return :withheld(:too_few_reports) }

  // Grow the count a delay at a time, as a fraction, and never let it be under what has arrived.
  observed = @count_by(period, @longest)
  var top = Integer.from_int(@count_by(period, ended)), bottom = Integer.from_int(1)
  for factor in factors {
    top = top.mul_int(factor.later)
    bottom = bottom.mul_int(factor.earlier)
    if top.compare(bottom.mul_int(observed)) < 0 { top = bottom.mul_int(observed) }
  }

  final = top.div_rounded(bottom, :half_up)?.to_int() else panic("the counts are small")
  completeness = bottom.mul_int(observed).divide_to_float(top) else panic("top is above 0")
  :projected(Projection { final, still_expected: final - observed, completeness })
}

// The model as it was at the start of an earlier period.
fn Model.rewound(self, now: Int) -> Model {
  Model { ..self, now, entries: @entries.filter(entry => entry.added < now) }
}

fn Model.settled(self, period: Int) -> Settled {
  var forecasts = List<Forecast>()
  for delay in 0..@longest {
    then = @rewound(period + delay + 1)
    if then.outlook(period) is :projected(made) {
      observed = then.count_by(period, delay)
      forecasts.push(Forecast { delay, observed, projected: made.final })
    }
  }

  Settled { period, count: @count_by(period, @longest), forecasts }
}

fn score_of(settled: [Settled], delay: Int) -> Score {
  pairs = settled.flat_map(
    period => period.forecasts.filter(made => made.delay == delay).map(made => (made, period.count))
  )

  Score {
    periods: pairs.size,
    observed: pairs.sum(((made, _)) => made.observed),
    projected: pairs.sum(((made, _)) => made.projected),
    final: pairs.sum(((_, final)) => final),
    missed_by: pairs.sum(((made, final)) => (made.projected - final).abs()),
  }
}

// Only the completeness may differ, in its last digits, since it's a float.
fn agree(actual: Outlook, expected: Outlook) -> Bool {
  if actual is :projected(a) and expected is :projected(b) {
    a.final == b.final
      and a.still_expected == b.still_expected
      and (a.completeness - b.completeness).abs() < 1e-12
      and 0.0 <= a.completeness <= 1.0
  } else {
    actual == expected
  }
}

type Longest = Int where 0 <= it <= 4
type Least = Int where 1 <= it <= 3

// The steps come from a seed, since a generated list is seldom busy enough to reach a projection.
test "the tracker agrees with the model" (seed: u64, longest: Longest, least: [Least; 3]) {
  min_evidence = Evidence { periods: least[0], count: least[1] * least[1], observed: least[2] }
  var tracker = Tracker.new(0, Settings { longest_delay: longest, min_evidence })
  var model = Model { longest, least: min_evidence }, history = List<Settled>()
  var rng = random.new(seed)
  for _ in 0..100 {
    if rng.below(5) == 0 {
      before = model.now
      target = before + (if rng.below(12) == 0 { rng.below(14) - 2 } else { 1 })
      model.now = max(before, target)
      settled = List
        .filled_by(model.now - before, step => before + step - longest)
        .filter(period => period >= 0)
        .map(period => model.settled(period))
      expect tracker.advance_to(target) == settled.filter(period => period.count > 0)
      history.append(settled)
    } else {
      // Most are for today. The rest are backdated, or have something wrong with them.
      reported = model.now + (if rng.below(5) == 0 { 1 - rng.below(5) } else { 0 })
      delay = if rng.below(8) == 0 { rng.below(9) - 1 } else { rng.below(longest + 1) }
      report = Report { happened: reported - delay, reported, count: rng.below(12) - 1 }
      if model.accepts(report) {
        tracker.add(report)
        model.entries.push(Entry { report, added: model.now })
      } else {
        expect tracker.add(report) fails nowcast.Refused { .. }
      }
    }

    expect tracker.now == model.now and tracker.tally == model.tally()
    expect tracker.growth_factors() == List.filled_by(longest, delay => model.factor(delay))
    expect tracker.scores == List.filled_by(longest, delay => score_of(history, delay))
    estimates = tracker.estimates()
    oldest = max(0, model.now - longest)
    expect estimates.size == model.now - oldest + 1
    for at, estimate in estimates {
      expect estimate.period == oldest + at
      expect estimate.observed == model.count_by(estimate.period, longest)
      expect agree(estimate.outlook, model.outlook(estimate.period))
    }
  }
}
