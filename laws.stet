// What a cycle, a withdrawal or the way of replaying may and may not change. `Tracker.estimates`
// only returns estimates that are sound.
part of nowcast

// A projection that borrows nothing is the same whatever was reported for the other places.
pub proof fn own_place_decides(a: Tracker, b: Tracker, from_a: Estimate, from_b: Estimate) {
  spec period = from_a.period

  require a.settings == b.settings, a.first_period == b.first_period, a.now == b.now
  require a.accepted_at(period) == b.accepted_at(period)
  require a.is_sound(from_a), b.is_sound(from_b), from_b.period == period

  claim if from_a.outlook is :projected(made) and made.borrowed == 0 {
    from_b.outlook is :projected(other)
      and other.final == made.final
      and other.still_expected == made.still_expected
      and other.borrowed == 0
  }

  spec own = a.learned_from(a.accepted_at(period), :started)
  spec age = a.now - period
  spec least = a.settings.min_evidence
  counts_are_its_places(a, period)
  counts_are_its_places(b, period)
  if age > 0 and projection.has_history(own, age - 1, least) {
    projection.own_factors_suffice(own, a.learned_from(a.accepted, :started), age - 1, least)
    projection.own_factors_suffice(own, a.learned_from(a.accepted, :started), age, least)
    projection.own_factors_suffice(own, b.learned_from(b.accepted, :started), age - 1, least)
    projection.own_factors_suffice(own, b.learned_from(b.accepted, :started), age, least)
  }
}

// The places' factors add up to the overall ones. A claim of Tracker says that of their scores.
pub proof fn places_add_up(tracker: Tracker, delay: Int) {
  spec periods = range_list(0, tracker.settings.cycle)

  require 0 <= delay < tracker.settings.longest_delay

  claim periods.sum(period => tracker.factor_at(period, delay).earlier)
    == tracker.growth_factors()[delay].earlier
  claim periods.sum(period => tracker.factor_at(period, delay).later)
    == tracker.growth_factors()[delay].later
  claim periods.sum(period => tracker.factor_at(period, delay).periods)
    == tracker.growth_factors()[delay].periods

  spec cycle = tracker.settings.cycle
  spec first = tracker.first_period
  spec to = tracker.now - delay - 1
  history.places_add_up(tracker.accepted, cycle, first, to, delay)
  prove every place in 0..cycle {
    history.is_learned(
      tracker.factor_at(place, delay),
      history.of_place(tracker.accepted, place, cycle),
      first,
      to,
      delay,
      :started,
    )
  } by {
    prove place_in(place, cycle) == place
    prove tracker.place_growth_factors(place)[delay] == tracker.factor_at(place, delay)
  }
}

// The factor that `place_growth_factors(period)` gives for a delay.
spec fn Tracker.factor_at(self, period: Int, delay: Int) -> GrowthFactor {
  @learned_from(@accepted_at(period), :started).get(delay) else GrowthFactor {}
}

// Whether two trackers have had the same reports and settings, apart from their cycles.
spec fn differ_only_in_cycle(a: Tracker, b: Tracker) -> Bool {
  a.settings == Settings { ..b.settings, cycle: a.settings.cycle }
    and a.first_period == b.first_period
    and a.now == b.now
    and a.accepted == b.accepted
}

pub proof fn cycle_keeps_overall_answers(a: Tracker, b: Tracker) {
  require differ_only_in_cycle(a, b)

  claim a.tally == b.tally
  claim every period: Int { a.observed(period) == b.observed(period) }
  claim every report: Report { a.refusal(report) == b.refusal(report) }
  claim every report: Report { a.withdrawal_refusal(report) == b.withdrawal_refusal(report) }
  claim a.growth_factors() == b.growth_factors()
  claim identical(a.usual_completeness(), b.usual_completeness())
}

pub proof fn cycle_withholds_the_same(a: Tracker, b: Tracker, from_a: Estimate, from_b: Estimate) {
  require differ_only_in_cycle(a, b)
  require a.is_sound(from_a), b.is_sound(from_b), from_a.period == from_b.period

  claim if from_a.outlook is :withheld(reason) and reason is not :too_large {
    from_b.outlook is :withheld(other) and other == reason
  }

  overall_evidence_decides(a, from_a.period)
  overall_evidence_decides(b, from_b.period)
}

// With a cycle of 1, the only place is the whole tracker.
pub proof fn one_place_is_overall(tracker: Tracker, period: Int) {
  require tracker.settings.cycle == 1

  claim tracker.place_growth_factors(period) == tracker.growth_factors()
  claim tracker.place_scores(period) == tracker.scores

  history.only_place_has_all(tracker.accepted)
}

// So its projections use the overall factors, and borrow none of them.
pub proof fn one_place_borrows_nothing(tracker: Tracker, estimate: Estimate) {
  spec age = tracker.now - estimate.period

  require tracker.settings.cycle == 1, tracker.is_sound(estimate)

  claim if estimate.outlook is :projected(made) { made.borrowed == 0 }
  claim projection.is_outlook(
    estimate.outlook,
    age,
    tracker.rows[age].counts[..age].sum(),
    estimate.observed,
    tracker.growth_factors(),
    tracker.settings.min_evidence,
  )

  spec overall = tracker.learned_from(tracker.accepted, :started)
  history.only_place_has_all(tracker.accepted)
  prove projection.chosen(overall, overall, tracker.settings.min_evidence) == overall
}

// Whether two trackers are left with the same counts, as they are if one had a count withdrawn that
// the other was never given.
spec fn differ_only_in_mistakes(a: Tracker, b: Tracker) -> Bool {
  a.settings == b.settings
    and a.first_period == b.first_period
    and a.now == b.now
    and history.have_same_counts(
      a.accepted, b.accepted, a.first_period, a.now, a.settings.longest_delay,
    )
}

pub proof fn mistakes_teach_nothing(a: Tracker, b: Tracker, period: Int) {
  require differ_only_in_mistakes(a, b)

  claim a.growth_factors() == b.growth_factors()
  claim a.place_growth_factors(period) == b.place_growth_factors(period)
  claim identical(a.usual_completeness(), b.usual_completeness())
  claim identical(a.place_usual_completeness(period), b.place_usual_completeness(period))

  same_counts_teach_alike(a, b, period, :started)
  same_counts_teach_alike(a, b, period, :every_period)
}

pub proof fn mistakes_change_no_estimate(
  a: Tracker,
  b: Tracker,
  from_a: Estimate,
  from_b: Estimate,
) {
  require differ_only_in_mistakes(a, b)
  require a.is_sound(from_a), b.is_sound(from_b), from_a.period == from_b.period

  claim from_a.observed == from_b.observed
  claim match from_a.outlook {
    :withheld(reason) => from_b.outlook is :withheld(other) and other == reason
    :projected(made) => from_b.outlook is :projected(other)
      and other.final == made.final
      and other.still_expected == made.still_expected
      and other.borrowed == made.borrowed
  }

  same_counts_teach_alike(a, b, from_a.period, :started)
  same_counts_fill_alike(a, b, from_a.period)
}

// `catch_up` refuses just as `replay` does, and leaves every field of a tracker the same.
fn catching_up_is_replaying(tracker: Tracker, reports: [Report], now: Int) -> ProofOnly<Bool> {
  claim result

  var replayed = copy tracker, caught_up = copy tracker
  var from_replay: Refused? = none, from_catch_up: Refused? = none
  _ = replayed.replay(reports, now) catch refused { from_replay = refused }
  caught_up.catch_up(reports, now) catch refused { from_catch_up = refused }
  proof history_decides(replayed, caught_up)
  proof_only(from_replay == from_catch_up and identical(replayed, caught_up))
}
