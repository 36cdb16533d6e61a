import system { FakeLog, FakeStdout }

test "the demo shows what's still to come, and how projections held up" {
  var stdout = FakeStdout.new()
  code = with Console = edit stdout, Log = FakeLog.new() { main() }
  expect code == 0
  printed = stdout.out.utf8_lossy()
  expect printed.contains(" 2026-03-31         91        +70        161      56.7%\n")
  expect printed.contains(" 2026-04-01          0   no projection: in progress\n")
  expect printed.contains("          0         78       4.6%       0.7%      43.2%\n")
}

// The made-up reports have a known pattern, so this is a check from outside the method. It takes
// 1,000 days for chance to stay well within the tolerance (its standard error is then about 0.001).
test "the tracker learns the chances that the reports were drawn with" {
  var sales = Tracker.new(0, Settings { longest_delay })
  sales.replay(made_up_reports(0, 1000), now: 1000)
  for delay, learned in sales.usual_completeness() {
    actual = (1.0 - 0.45.powi(delay + 1)) / (1.0 - 0.45.powi(longest_delay + 1))
    expect learned is some(share) and (share - actual).abs() < 0.01
  }
}
