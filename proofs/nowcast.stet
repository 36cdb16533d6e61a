// Lemmas about whole trackers.
part of nowcast

proof fn count_is_exact(tracker: Tracker, period: Int) {
  require period >= tracker.oldest()

  claim tracker.count_for(period) == tracker.reported_for(period)

  if period <= tracker.now {
    history.row_is_exact(
      tracker.accepted,
      tracker.rows,
      tracker.now,
      tracker.now - period,
      tracker.settings.longest_delay,
    )
  }
}

proof fn same_reports_keep_counts(after: Tracker, before: Tracker, settled: [Settled]) {
  spec longest = after.settings.longest_delay

  require after.accepted == before.accepted, after.now >= before.now
  require after.settings == before.settings, after.first_period == before.first_period
  require after.tally.settled == before.tally.settled + settled.sum(each => each.count)
  require history.lists_settled(settled, after.accepted, before.oldest(), after.oldest(), longest)

  claim after.keeps_counts_of(before, settled)

  history.total_splits(after.accepted, after.first_period, after.oldest(), after.now + 1, longest)
  history.total_splits(after.accepted, after.first_period, before.oldest(), before.now + 1, longest)
  prove history.total_by(after.accepted, after.first_period, after.now + 1, longest)
    == history.total_by(after.accepted, after.first_period, before.now + 1, longest)
  prove every each in settled { each.count == before.count_for(each.period) } by {
    count_is_exact(before, each.period)
  }

  prove every period: Int {
    period < after.now - longest or after.count_for(period) == before.count_for(period)
  } by {
    if period >= after.oldest() {
      count_is_exact(before, period)
      count_is_exact(after, period)
    }
  }
}
