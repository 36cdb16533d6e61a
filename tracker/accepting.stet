// Which reports and withdrawals a tracker refuses, and how it counts a report that it accepts.
part of nowcast

// This is inline so that `add` doesn't pay for a second call.
inline fn Tracker.accept(edit self, report: Report) {
  proved require @refusal(report) is none

  proof adding_keeps_the_past(self, report)
  proof history.stays_well_formed(@accepted, Entry { report, added: @now })
  if @is_too_late(report) {
    @tally.too_late += report.count
  } else if report.happened < @first_period {
    // Its period's earlier reports were never seen, so it would make reporting look slower.
    @tally.before_start += report.count
  } else {
    @rows[@now - report.happened].counts[report.reported - report.happened] += report.count
    @tally.recent += report.count
  }

  @accepted = proof_only(@accepted + [Entry { report, added: @now }])
}

fn Tracker.is_too_late(self, report: Report) -> Bool {
  i128(report.reported) - report.happened > @settings.longest_delay
}

// The reasons that reports and withdrawals have in common. None may be made after `latest`.
fn Tracker.common_refusal(self, report: Report, latest: Int) -> Refusal? {
  if report.count < 0 { return :negative_count }
  if report.reported < report.happened { return :reported_too_soon }

  // If a report could move the clock, one mistyped date would settle every period.
  if report.reported > latest { return :in_the_future }

  is_settled =
    report.happened >= @first_period and i128(@now) - report.happened > @settings.longest_delay
  if is_settled and not @is_too_late(report) { return :already_settled }
  none
}

// How much more can be counted before the total of all counts overflows.
fn Tracker.room(self) -> Count {
  Int.max_value() - (@tally.recent + @tally.settled + @tally.too_late + @tally.before_start)
}

fn Tracker.refusal(self, report: Report) -> Refusal? {
  claim (result is none) == @accepts([report], @now)

  if @common_refusal(report, @now) is some(reason) { return reason }
  if report.count > @room() { return :total_too_large }
  none
}

fn Tracker.withdrawal_refusal(self, withdrawal: Report) -> Refusal? {
  if @common_refusal(withdrawal, @now) is some(reason) { return reason }

  // Counts that were too late or before the start are only kept as totals.
  Report { happened, reported, count } = withdrawal
  has_row = happened >= @first_period and not @is_too_late(withdrawal)
  held = if has_row { @rows[@now - happened].counts[reported - happened] } else { 0 }
  if count > held { return :more_than_held }
  none
}
