// Restarts from ten years of hours. To see its peak memory, which should be under 60 MB, build it
// and run it under `time -v`.
import nowcast { Projection, Score, Settings, Tally, Tracker }
import /tests/histories { the_hours }

const now = 87_600

fn main() -> u8 {
  var tracker = Tracker.new(0, Settings { longest_delay: 168 })
  tracker.catch_up(the_hours(now), now)

  latest = tracker.estimates()[167]
  score = tracker.scores[0]
  Console.print("{tracker.tally}\n{latest}\n{score}")
  is_right = tracker.tally == Tally { recent: 14_610, settled: 8_743_200 }
    and latest.period == 87_599
    and latest.observed == 40
    and latest.outlook is :projected(Projection { final: 100, .. })
    and score
      == Score { periods: 87_262, observed: 3_490_480, projected: 8_726_200, final: 8_726_200 }
  if is_right { 0 } else { 1 }
}
