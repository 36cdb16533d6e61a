// Compares the tracker with a slow model, which keeps every report, works everything out afresh,
// and projects with exact fractions.
import big { Integer }
import nowcast {
  Cycle, Estimate, Evidence, Forecast, GrowthFactor, Outlook, Projection, Reason, Refusal, Refused,
  Report, Score, Settings, Settled, Tally, Tracker, WithdrawalRefused,
}
import random

// `added` is the period that was in progress when the report was added.
data Entry { report: Report, added: Int }

// A part of an entry that was taken back while the period `withdrawn` was in progress.
data Mistake { entry: Entry, withdrawn: Int }

data Model {
  first: Int,
  longest: Int,
  least: Evidence,
  cycle: Cycle,
  now: Int,
  entries: List<Entry> = [],
  // Only `rewound` reads these, so to all else they were never added.
  mistakes: List<Mistake> = [],
}

fn delay_of(report: Report) -> Int { report.reported - report.happened }

fn Model.total(self, includes: fn(Report) -> Bool) -> Int {
  @entries.sum(entry => if includes(entry.report) { entry.report.count } else { 0 })
}

fn Model.count_by(self, period: Int, delay: Int) -> Int {
  @total(report => report.happened == period and delay_of(report) <= delay)
}

fn Model.is_settled(self, period: Int) -> Bool { @first <= period and period + @longest < @now }

fn Model.refusal(self, report: Report) -> Refusal? {
  if report.count < 0 { return :negative_count }
  if delay_of(report) < 0 { return :reported_too_soon }
  if report.reported > @now { return :in_the_future }
  if delay_of(report) <= @longest and @is_settled(report.happened) { return :already_settled }
  if @total(_ => true).checked_add(report.count) is none { return :total_too_large }
  none
}

fn has_same_periods(a: Report, b: Report) -> Bool {
  a.happened == b.happened and a.reported == b.reported
}

fn Model.withdrawal_refusal(self, withdrawal: Report) -> Refusal? {
  if @refusal(withdrawal) is some(reason) and reason is not :total_too_large { return reason }
  is_held = withdrawal.happened >= @first and delay_of(withdrawal) <= @longest
  held = @total(report => is_held and has_same_periods(report, withdrawal))
  if withdrawal.count > held { :more_than_held } else { none }
}

// Cuts the count out of the reports that brought it.
fn Model.withdraw(edit self, withdrawal: Report) {
  var left = withdrawal.count
  for edit entry in @entries {
    if not has_same_periods(entry.report, withdrawal) { continue }
    part = Report { ..withdrawal, count: min(left, entry.report.count) }
    @mistakes.push(Mistake { entry: Entry { report: part, added: entry.added }, withdrawn: @now })
    entry.report.count -= part.count
    left -= part.count
  }
}

// Returns the periods that this settles, even those whose count is 0.
fn Model.advance_to(edit self, target: Int) -> List<Settled> {
  before = @now
  @now = max(before, target)
  List
    .filled_by(@now - before, step => before + step - @longest)
    .filter(period => period >= @first)
    .map(period => @settled(period))
}

fn Model.tally(self) -> Tally {
  in_time = Model { ..self, entries: @entries.filter(entry => delay_of(entry.report) <= @longest) }
  Tally {
    recent: in_time.total(report => report.happened >= @first and not @is_settled(report.happened)),
    settled: in_time.total(report => @is_settled(report.happened)),
    too_late: @total(report => delay_of(report) > @longest),
    before_start: in_time.total(report => report.happened < @first),
  }
}

fn Model.is_same_place(self, a: Int, b: Int) -> Bool { (i128(a) - b) % @cycle == 0 }

// The model with only the reports for periods that have the same place as this one.
fn Model.place(self, period: Int) -> Model {
  Model { ..self, entries: @entries.filter(entry => @is_same_place(entry.report.happened, period)) }
}

// What had been reported by the end of the next delay, for the periods that have finished it.
fn Model.reports_to_next(self, delay: Int) -> List<Report> {
  @entries
    .map(entry => entry.report)
    .filter(report => report.happened >= @first and report.happened + delay + 1 < @now)
    .filter(report => delay_of(report) <= delay + 1)
}

fn Model.factor(self, delay: Int) -> GrowthFactor {
  reports = @reports_to_next(delay)
  earlier = reports.filter(report => delay_of(report) <= delay and report.count > 0)
  started = Set.of(earlier.map(report => report.happened))
  GrowthFactor {
    earlier: earlier.sum(report => report.count),
    later: reports.filter(report => started.has(report.happened)).sum(report => report.count),
    periods: started.size,
  }
}

// The factors that are still to come once `delay` has ended.
fn Model.factors_from(self, delay: Int) -> List<GrowthFactor> {
  List.filled_by(@longest - delay, step => @factor(delay + step))
}

fn Model.is_enough(self, factor: GrowthFactor) -> Bool {
  factor.periods >= @least.periods and factor.earlier >= @least.count
}

fn Model.has_history(self, delay: Int) -> Bool {
  @factors_from(delay).all(factor => @is_enough(factor))
}

data Choice { factor: GrowthFactor, is_borrowed: Bool }

// The factor that a period uses for each delay that's still to come.
fn Model.choices(self, period: Int) -> List<Choice> {
  ended = @now - period - 1
  place = @place(period)
  List.filled_by(@longest - ended, step => {
    own = place.factor(ended + step)
    is_borrowed = not @is_enough(own)
    Choice { factor: if is_borrowed { @factor(ended + step) } else { own }, is_borrowed }
  })
}

// This is of every report, whenever its period started.
fn Model.usual_completeness(self, delay: Int) -> F64? {
  if not @has_history(delay) { return none }
  var share = 1.0
  for step in delay..@longest {
    reports = @reports_to_next(step)
    earlier = reports.filter(report => delay_of(report) <= step)
    share *= F64(earlier.sum(report => report.count)) / F64(reports.sum(report => report.count))
  }

  share
}

fn Model.missing_evidence(self, period: Int) -> Reason? {
  if period == @now { return :in_progress }
  ended = @now - period - 1
  if @choices(period).any(choice => not @is_enough(choice.factor)) { return :too_little_history }
  if @count_by(period, ended) < @least.observed { :too_few_reports } else { none }
}

// Returns a period's projected final count, as the top and bottom of an exact fraction.
fn Model.exact_final(self, period: Int) -> (Integer, Integer) {
  // Grow the count a delay at a time, and never let it be under what has arrived.
  ended = @now - period - 1
  observed = @count_by(period, @longest)
  var top = Integer.from_int(@count_by(period, ended)), bottom = Integer.from_int(1)
  for factor in @choices(period).map(choice => choice.factor) {
    top = top.mul_int(factor.later)
    bottom = bottom.mul_int(factor.earlier)
    if top.compare(bottom.mul_int(observed)) < 0 { top = bottom.mul_int(observed) }
  }

  (top, bottom)
}

fn Model.outlook(self, period: Int) -> Outlook {
  if @missing_evidence(period) is some(reason) { return :withheld(reason) }
  observed = @count_by(period, @longest)
  (top, bottom) = @exact_final(period)
  final = top.div_rounded(bottom, :half_up)?.to_int() else return :withheld(:too_large)
  completeness = bottom.mul_int(observed).divide_to_float(top) else panic("top is above 0")
  borrowed = @choices(period).count(choice => choice.is_borrowed)
  :projected(Projection { final, still_expected: final - observed, completeness, borrowed })
}

// The model as it was at the start of an earlier period.
fn Model.rewound(self, now: Int) -> Model {
  unnoticed = @mistakes.filter(mistake => mistake.withdrawn >= now).map(mistake => mistake.entry)
  Model { ..self, now, entries: (@entries + unnoticed).filter(entry => entry.added < now) }
}

fn Model.settled(self, period: Int) -> Settled {
  var forecasts = List<Forecast>()
  for delay in 0..@longest {
    then = @rewound(period + delay + 1)
    if then.outlook(period) is :projected(made) {
      observed = then.count_by(period, delay)
      forecasts.push(Forecast { delay, observed, projected: made.final })
    }
  }

  Settled { period, count: @count_by(period, @longest), forecasts }
}

fn score_of(settled: [Settled], delay: Int) -> Score {
  pairs = settled.flat_map(
    period => period.forecasts.filter(made => made.delay == delay).map(made => (made, period.count))
  )

  Score {
    periods: pairs.size,
    observed: pairs.sum(((made, _)) => made.observed),
    projected: pairs.sum(((made, _)) => made.projected),
    final: pairs.sum(((_, final)) => final),
    missed_by: pairs.sum(((made, final)) => (made.projected - final).abs()),
    overcount: pairs.sum(((made, final)) => max(made.observed - final, 0)),
  }
}

// Only the completeness may differ, in its last digits, since it's a float.
fn agree(actual: Outlook, expected: Outlook) -> Bool {
  if actual is :projected(a) and expected is :projected(b) {
    a.final == b.final
      and a.still_expected == b.still_expected
      and a.borrowed == b.borrowed
      and (a.completeness - b.completeness).abs() < 1e-12
      and 0.0 <= a.completeness <= 1.0
  } else {
    actual == expected
  }
}

fn Model.new(first: Int, longest: Int, least: [Least; 3], cycle: Cycle = 1) -> Model {
  evidence = Evidence { periods: least[0], count: least[1] * least[1], observed: least[2] }
  Model { first, longest, least: evidence, cycle, now: first }
}

fn Model.new_tracker(self) -> Tracker {
  Tracker.new(@first, Settings { longest_delay: @longest, min_evidence: @least, cycle: @cycle })
}

// Most are for today. The rest are backdated, or have something wrong with them.
fn Model.draw_report(self, edit rng: random.Rng, count: Int) -> Report {
  reported = @now + (if rng.below(5) == 0 { 1 - rng.below(5) } else { 0 })
  delay = if rng.below(8) == 0 {
    rng.below(max(9, @longest + 5)) - 1
  } else {
    rng.below(@longest + 1)
  }

  Report { happened: reported - delay, reported, count }
}

fn add_to_both(edit tracker: Tracker, edit model: Model, report: Report) {
  if model.refusal(report) is some(reason) {
    expect tracker.add(report) fails Refused { report, reason }
  } else {
    tracker.add(report)
    model.entries.push(Entry { report, added: model.now })
  }
}

// Most are all or part of a recent report. The rest are for any periods, and may make no sense.
fn Model.draw_withdrawal(self, edit rng: random.Rng) -> Report {
  if rng.below(4) > 0 and rng.choice(@entries.last_items(12)) is some(Entry { report, .. }) {
    if rng.below(3) > 0 { report } else { Report { ..report, count: rng.between(0, report.count) } }
  } else {
    @draw_report(edit rng, rng.between(-1, 10))
  }
}

fn withdraw_from_both(edit tracker: Tracker, edit model: Model, withdrawal: Report) {
  if model.withdrawal_refusal(withdrawal) is some(reason) {
    expect tracker.withdraw(withdrawal) fails WithdrawalRefused { withdrawal, reason }
  } else {
    tracker.withdraw(withdrawal)
    model.withdraw(withdrawal)
  }
}

// Now and then it tries every report, which empties the triangle.
fn withdraw_some(edit tracker: Tracker, edit model: Model, edit rng: random.Rng) {
  match rng.below(40) {
    0 => for entry in copy model.entries {
      withdraw_from_both(edit tracker, edit model, entry.report)
    }
    1..=12 => withdraw_from_both(edit tracker, edit model, model.draw_withdrawal(edit rng))
    else => {}
  }
}

fn expect_same_counts(tracker: Tracker, model: Model) {
  expect tracker.now == model.now and tracker.tally == model.tally()
  expect tracker.growth_factors() == List.filled_by(model.longest, delay => model.factor(delay))
  estimates = tracker.estimates()
  oldest = max(model.first, model.now - model.longest)
  expect estimates.size == model.now - oldest + 1
  for at, estimate in estimates {
    expect estimate.period == oldest + at
    expect estimate.observed == model.count_by(estimate.period, model.longest)
  }
}

fn expect_same_completeness(shares: [F64?], model: Model) {
  expect shares.size == model.longest + 1
  for delay, share in shares {
    expected = model.usual_completeness(delay)
    expect (share is none) == (expected is none)
      and ((share else 0.0) - (expected else 0.0)).abs() < 1e-12
  }
}

fn expect_same(tracker: Tracker, model: Model, history: [Settled]) {
  expect_same_counts(tracker, model)
  expect tracker.scores == List.filled_by(model.longest, delay => score_of(history, delay))
  expect_same_completeness(tracker.usual_completeness(), model)
  for estimate in tracker.estimates() {
    expect agree(estimate.outlook, model.outlook(estimate.period))
  }

  for period in 0..model.cycle {
    place = model.place(period)
    expect tracker.place_growth_factors(period) == place.factors_from(0)
    expect_same_completeness(tracker.place_usual_completeness(period), place)
    own = history.filter(settled => model.is_same_place(settled.period, period))
    expect tracker.place_scores(period)
      == List.filled_by(model.longest, delay => score_of(own, delay))
  }
}

// The steps come from a seed, since a generated list is seldom busy enough to reach a projection.
fn compare_steps(
  take start: Model,
  seed: u64,
  steps: Int,
  largest_count: Int,
  withdraws: Bool = false,
) {
  var tracker = start.new_tracker(), model = start, history = List<Settled>()
  var rng = random.new(seed)
  for _ in 0..steps {
    if rng.below(5) == 0 {
      target = model.now + (if rng.below(12) == 0 { rng.below(14) - 2 } else { 1 })
      settled = model.advance_to(target)
      expect tracker.advance_to(target) == settled.filter(period => period.count > 0)
      history.append(settled)
    } else {
      count = rng.between(-1, largest_count)
      add_to_both(edit tracker, edit model, model.draw_report(edit rng, count))
    }

    if withdraws { withdraw_some(edit tracker, edit model, edit rng) }
    expect_same(tracker, model, history)
  }
}

// This leaves room for the model's own arithmetic. nowcast.tests tries the very ends.
type First = Int where Int.min_value() + 100 <= it <= Int.max_value() - 10_000
type Longest = Int where 0 <= it <= 4
type Least = Int where 1 <= it <= 3

test "the tracker agrees with the model" (
  seed: u64,
  first: First,
  longest: Longest,
  least: [Least; 3],
) {
  compare_steps(Model.new(first, longest, least), seed, steps: 100, largest_count: 10)
}

type LongerDelay = Int where 5 <= it <= 12

test "it agrees for longer delays and larger counts" (
  seed: u64,
  first: First,
  longest: LongerDelay,
  least: [Least; 3],
) {
  set_time_limit(120s)
  compare_steps(Model.new(first, longest, least), seed, steps: 150, largest_count: 100_000)
}

// These are shorter than some triangles, and longer than others.
type ShortCycle = Int where 2 <= it <= 7
type AnyDelay = Int where 0 <= it <= 7

test "it agrees with a cycle" (
  seed: u64,
  first: First,
  longest: AnyDelay,
  least: [Least; 3],
  cycle: ShortCycle,
) {
  set_time_limit(120s)
  compare_steps(Model.new(first, longest, least, cycle), seed, steps: 200, largest_count: 10)
}

// Batches overlap, so some reports are backdated, and some batches end before the tracker's `now`.
fn compare_batches(take start: Model, seed: u64) {
  var model = start, history = List<Settled>()
  var tracker = model.new_tracker(), caught_up = model.new_tracker(), rng = random.new(seed)
  for _ in 0..8 {
    now = model.now + rng.between(-1, 6)
    var batch = List<Report>()
    for _ in 0..rng.below(20) {
      then = Model { ..model, now: rng.between(model.now, max(model.now, now)) }
      report = then.draw_report(edit rng, rng.between(-1, 100_000))
      if then.refusal(report) is none or rng.below(30) == 0 { batch.push(report) }
    }

    var after = copy model, settled = List<Settled>(), refused: Refused? = none
    for report in batch.sorted_by(each => each.reported) {
      settled.append(after.advance_to(min(report.reported, now)))
      if after.refusal(report) is some(reason) {
        refused = Refused { report, reason }
        break
      }

      after.entries.push(Entry { report, added: after.now })
    }

    if refused is some(Refused { report, reason }) {
      expect tracker.replay(batch, now) fails Refused { report, reason }
      expect caught_up.catch_up(batch, now) fails Refused { report, reason }
    } else {
      settled.append(after.advance_to(now))
      expect tracker.replay(batch, now) == settled.filter(period => period.count > 0)
      caught_up.catch_up(batch, now)
      history.append(settled)
      model = after
    }

    expect_same(tracker, model, history)
    expect_same(caught_up, model, history)
  }
}

test "replaying batches agrees with the model" (
  seed: u64,
  first: First,
  longest: Longest,
  least: [Least; 3],
) {
  compare_batches(Model.new(first, longest, least), seed)
}

test "replaying batches agrees with a cycle" (
  seed: u64,
  first: First,
  longest: Longest,
  least: [Least; 3],
  cycle: ShortCycle,
) {
  compare_batches(Model.new(first, longest, least, cycle), seed)
}

test "it agrees when a count of 389,152 is expected to grow 57 million times" {
  compare_batches(Model.new(0, 4, [1, 1, 1]), 17991369389924824863)
}

// These reach steep growth, projections that don't fit and a total that would overflow.
fn compare_any_counts(take start: Model, seed: u64, withdraws: Bool = false) {
  var model = start
  var tracker = model.new_tracker(), rng = random.new(seed)
  most_bits = rng.between(20, 63)
  for _ in 0..100 {
    if rng.below(5) == 0 {
      model.now += 1
      tracker.advance_to(model.now)
    } else {
      count = Int(rng.next() >> (64 - rng.between(1, most_bits)))
      add_to_both(edit tracker, edit model, model.draw_report(edit rng, count))
    }

    if withdraws { withdraw_some(edit tracker, edit model, edit rng) }
    expect_same_counts(tracker, model)
    for estimate in tracker.estimates() {
      expect agree(estimate.outlook, model.outlook(estimate.period))
    }
  }
}

test "its projections are exact with counts of any size" (
  seed: u64,
  first: First,
  longest: Longest,
  least: [Least; 3],
  cycle: ShortCycle,
) {
  compare_any_counts(Model.new(first, longest, least), seed)
  compare_any_counts(Model.new(first, longest, least, cycle), seed)
}

type AnyCycle = Int where 1 <= it <= 7

test "it agrees when counts are withdrawn" (
  seed: u64,
  first: First,
  longest: AnyDelay,
  least: [Least; 3],
  cycle: AnyCycle,
) {
  set_time_limit(120s)
  model = Model.new(first, longest, least, cycle)
  compare_steps(model, seed, steps: 200, largest_count: 10, withdraws: true)
  compare_any_counts(model, seed, withdraws: true)
}
