// How much time and memory a call may take.
import nowcast { Estimate, Outlook, Refusal, Refused, Report, Settings, Settled, Tally, Tracker }
import random
import sim
import tasks
import ./helpers { report }
import ./histories { the_hours }

const one_second = tasks.Limits { cpu: :total(1s) }

test "a year of hours with a mistyped report is refused in under a second" {
  future = report(5, 9000, 1)
  (bad, reason) = each(
    (future, Refusal.in_the_future),
    (report(8759, 8759, -1), Refusal.negative_count),
    (report(8759, 8759, Int.max_value()), Refusal.total_too_large),
  )

  var reports = the_hours(8760) + [future]
  reports.push_unique(bad)
  tasks.isolated(limits: one_second, () => {
    var tracker = Tracker.new(0, Settings { longest_delay: 720, cycle: 168 })
    expect tracker.replay(reports, now: 8760) fails Refused { report: bad, reason }
    expect tracker.catch_up(reports, now: 8760) fails Refused { report: bad, reason }
    expect tracker.now == 0 and tracker.tally == Tally {}
  })
}

type Longest = Int where 0 <= it <= 30
type ShortCycle = Int where 1 <= it <= 7

// Draws up to 200 sound reports that are made after `now`, with gaps of any size between them.
fn draw_reports(now: Int, longest: Int, edit rng: random.Rng) -> List<Report> {
  var reports = List<Report>(), reported = now
  for _ in 0..rng.between(1, 200) {
    reported += if rng.below(20) == 0 { rng.below(1 << 50) } else { rng.below(3) }
    reports.push(report(reported - rng.below(longest + 2), reported, rng.between(1, 100)))
  }

  rng.shuffle(edit reports)
  reports
}

// Bytes stand in for time, since they're exact, and copying a tracker or projecting takes some. Any
// other work for each period would never get through the gaps.
test "a refused replay costs no more than sorting its reports" (
  seed: u64,
  longest: Longest,
  cycle: ShortCycle,
) {
  var tracker = Tracker.new(0, Settings { longest_delay: longest, cycle })
  tracker.replay(the_hours(40), now: 40)
  var rng = random.new(seed)
  var reports = draw_reports(tracker.now, longest, edit rng)
  now = reports.map(each => each.reported).max() else never
  then = reports[0].reported
  (bad, reason) = each(
    (report(then, then, -1), Refusal.negative_count),
    (report(then + 1, then, 1), Refusal.reported_too_soon),
    (report(then, now + 1, 1), Refusal.in_the_future),
    (report(0, 0, 1), Refusal.already_settled),
    (report(then, then, Int.max_value()), Refusal.total_too_large),
  )

  reports.insert(rng.below(reports.size + 1), bad)
  expect tracker.replay(reports, now) fails Refused { report: bad, reason }
  expect tracker.catch_up(reports, now) fails Refused { report: bad, reason }

  sorting = sim.bytes_allocated(() => { _ = reports.sorted_by(each => each.reported) })
  replaying = sim.bytes_allocated(() => {
    _ = tracker.replay(reports, now) catch _ {}
  })

  catching_up = sim.bytes_allocated(() => {
    tracker.catch_up(reports, now) catch _ {}
  })

  expect replaying <= sorting and catching_up <= sorting
}

fn restart(settings: Settings, reports: [Report], now: Int) -> Tracker {
  var tracker = Tracker.new(0, settings)
  tracker.catch_up(reports, now)
  tracker
}

test "restarting from three months of hours takes under 3 MB" {
  reports = the_hours(2190)
  tasks.isolated(limits: tasks.Limits { memory: 3 << 20 }, () => {
    tracker = restart(Settings { longest_delay: 168 }, reports, now: 2190)
    expect tracker.tally == Tally { recent: 14_610, settled: 202_200 }
  })
}

// The limit has room for the sorted reports, and the rest of it depends only on the settings.
test "a restart's memory doesn't grow with the history" (
  seed: u64,
  longest: Longest,
  cycle: ShortCycle,
) {
  var rng = random.new(seed), reports = List<Report>(), now = 0
  spacing = rng.between(1, longest + 2)
  for _ in 0..rng.below(1000) {
    for delay in [0, rng.below(longest + 2)] {
      reports.push(report(now, now + delay, rng.between(1, 100)))
    }

    now += if rng.below(100) == 0 { rng.below(1 << 50) } else { spacing }
  }

  last = now + longest + 1
  memory = 64 * reports.size + 256 * (longest + 4) * (longest + cycle + 4)
  tasks.isolated(limits: tasks.Limits { memory }, () => {
    expect restart(Settings { longest_delay: longest, cycle }, reports, last).now == last
  })
}

const long_and_weekly = Settings { longest_delay: 2160, cycle: 168 }

test "a new tracker skips a million periods in under a second" {
  var tracker = tasks.isolated(limits: one_second, () => {
    var skipped = Tracker.new(0, long_and_weekly)
    expect skipped.advance_to(1_000_000).is_empty()
    skipped
  })

  expect tracker.estimates() == List.filled_by(2161, at => {
    outlook: Outlook = :withheld(if at == 2160 { :in_progress } else { :too_little_history })
    Estimate { period: 997_840 + at, observed: 0, outlook }
  })

  expect tracker.add(report(997_839, 999_999, 1)) fails Refused { reason: :already_settled, .. }
  tracker.add(report(997_840, 1_000_000, 5))
  expect tracker.advance_to(1_000_001) == [Settled { period: 997_840, count: 5, forecasts: [] }]
}

test "a skip that's shorter than the longest delay keeps the first period open" {
  var tracker = Tracker.new(0, long_and_weekly)
  tracker.advance_to(1000)
  expect tracker.estimates().size == 1001
  tracker.add(report(0, 1000, 7))
  tracker.add(report(-1, 1000, 3))
  expect tracker.observed(0) == 7 and tracker.tally == Tally { recent: 7, before_start: 3 }
}

type WayToEmpty = is_new | was_withdrawn | has_settled

// Returns a tracker whose triangle has no count, and no forecast waiting to be scored.
fn emptied(way: WayToEmpty, settings: Settings, edit rng: random.Rng) -> Tracker {
  var tracker = Tracker.new(0, settings)
  match way {
    :is_new => {}
    :was_withdrawn => {
      tracker.replay([report(0, 0, 5)], now: rng.between(0, settings.longest_delay))
      tracker.withdraw(report(0, 0, 5))
    }
    :has_settled => {
      tracker.replay(the_hours(40), now: 41 + settings.longest_delay)
    }
  }

  tracker
}

test "an empty stretch costs no more than one empty triangle, however it's crossed" (
  seed: u64,
  longest: Longest,
  cycle: ShortCycle,
) {
  var rng = random.new(seed)
  var tracker = emptied(each(WayToEmpty.all), Settings { longest_delay: longest, cycle }, edit rng)

  // These are too late, from before the start or of 0, so the triangle stays empty.
  reports = draw_reports(tracker.now, longest, edit rng).map(drawn => {
    is_counted = drawn.happened >= 0 and drawn.reported - drawn.happened <= longest
    if is_counted { Report { ..drawn, count: 0 } } else { drawn }
  })

  stops = reports.map(drawn => drawn.reported).sorted()
  last = stops.last() else never
  sorting = sim.bytes_allocated(() => { _ = reports.sorted_by(each => each.reported) })
  crossing = match each(0..4) {
    0 => sim.bytes_allocated(() => { tracker.advance_to(last) })
    1 => sim.bytes_allocated(() => {
      for stop in stops { tracker.advance_to(stop) }
    })
    2 => sim.bytes_allocated(() => { tracker.replay(reports, last) }) - sorting
    else => sim.bytes_allocated(() => { tracker.catch_up(reports, last) }) - sorting
  }

  // A triangle has 8 bytes for each count, and a list of rows that doubles as it grows.
  expect tracker.now == last and crossing <= 4 * (longest + 1) * (longest + 2) + 256 * (longest + 1)
}
