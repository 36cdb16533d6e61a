import system { FakeLog, FakeStdout }

test "the demo shows what's still to come, and how projections held up" {
  var stdout = FakeStdout.new()
  code = with Console = edit stdout, Log = FakeLog.new() { main() }
  expect code == 0
  printed = stdout.out.utf8_lossy()
  expect printed.contains(" 2026-03-31        139       +104        243      57.2%          0\n")
  expect printed.contains(" 2026-04-01          0   no projection: in progress\n")

  (weekly, plain) = printed.cut_text("With no cycle:")
  expect weekly.contains("          0        353       9.2%      -0.7%      56.1%\n")
  expect plain?.contains("          0        353      43.1%      -0.4%      56.1%\n") == true
}

// The made-up reports have a known pattern, so this is a check from outside the method. It takes
// 1,000 days for chance to stay well within the tolerance (its standard error is then about 0.001).
test "the tracker learns the chances that the reports were drawn with" {
  var sales = Tracker.new(0, Settings { longest_delay })
  sales.replay(made_up_reports(0, 1000, _ => 55), now: 1000)
  for delay, learned in sales.usual_completeness() {
    actual = (1.0 - 0.45.powi(delay + 1)) / (1.0 - 0.45.powi(longest_delay + 1))
    expect learned is some(share) and (share - actual).abs() < 0.01
  }
}

// The share of a day's sales that should have been reported by the end of a delay.
fn share_reported(day: Int, delay: Int) -> F64 {
  var unreported = 1.0
  for reported in day..=day + delay { unreported *= 1.0 - F64(chance_on(reported)) / 100.0 }
  1.0 - unreported
}

// This has 1,000 days for each place, for the same reason.
test "a weekly cycle learns each weekday's own chances" {
  var sales = Tracker.new(0, Settings { longest_delay, cycle: 7 })
  sales.replay(made_up_reports(0, 7000, chance_on), now: 7000)
  for day in 0..7 {
    for delay, learned in sales.place_usual_completeness(day) {
      actual = share_reported(day, delay) / share_reported(day, longest_delay)
      expect learned is some(share) and (share - actual).abs() < 0.01
    }
  }
}
