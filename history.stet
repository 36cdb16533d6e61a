// What a tracker should know, defined from a plain list of every report that it has accepted. This
// is only for claims, and the list is never built.

part proofs/history

import ./growth { GrowthFactor }
import ./nowcast { Report, Settled }
import ./triangle { Row }

// `added` is the period that was in progress when the report was accepted.
pub spec data Entry { report: Report, added: Int }

// Whether each report makes sense, and had been made and added by `now`.
pub spec fn is_well_formed(entries: [Entry], now: Int) -> Bool {
  every entry in entries {
    entry.report.count >= 0 and entry.report.happened <= entry.report.reported <= entry.added <= now
  }
}

// What was reported for a period at just this delay.
pub spec fn count_at(entries: [Entry], period: Int, delay: Int) -> Int {
  entries.sum(entry => entry.report.count_at(period, delay))
}

// What was reported for a period by the end of this delay.
pub spec fn count_by(entries: [Entry], period: Int, delay: Int) -> Int {
  total_by(entries, period, period + 1, delay)
}

// The same, for all of the periods in `from..to`.
pub spec fn total_by(entries: [Entry], from: Int, to: Int, delay: Int) -> Int {
  entries.sum(entry => if from <= entry.report.happened < to and entry.report.delay() <= delay {
    entry.report.count
  } else {
    0
  })
}

pub spec fn too_late(entries: [Entry], longest: Int) -> Int {
  entries.sum(entry => if entry.report.delay() > longest { entry.report.count } else { 0 })
}

pub spec fn before_start(entries: [Entry], first: Int, longest: Int) -> Int {
  entries.sum(entry => if entry.report.happened < first and entry.report.delay() <= longest {
    entry.report.count
  } else {
    0
  })
}

// Whether the rows have just what was reported for their periods, each under its own delay.
pub spec fn fills(entries: [Entry], rows: [Row], now: Int) -> Bool {
  every age, row in rows {
    every delay, count in row.counts { count == count_at(entries, now - age, delay) }
  }
}

// How many of the periods in `from..to` had a count above 0 by the end of this delay.
pub spec fn periods_by(entries: [Entry], from: Int, to: Int, delay: Int) -> Int {
  range_list(from, to).count(period => count_by(entries, period, delay) > 0)
}

// Whether the factor for a delay comes from all of the periods in `from..to`, and from no others.
pub spec fn is_learned(
  factor: GrowthFactor,
  entries: [Entry],
  from: Int,
  to: Int,
  delay: Int,
) -> Bool {
  factor.earlier == total_by(entries, from, to, delay)
    and factor.later == total_by(entries, from, to, delay + 1)
    and factor.periods == periods_by(entries, from, to, delay)
}

// Whether `settled` has each period in `from..to` whose count is above 0, once and in order.
pub spec fn lists_settled(
  settled: [Settled],
  entries: [Entry],
  from: Int,
  to: Int,
  longest: Int,
) -> Bool {
  (every each in settled {
    from <= each.period < to
      and each.count > 0
      and each.count == count_by(entries, each.period, longest)
  })
    and (every at in 1..settled.size { settled[at - 1].period < settled[at].period })
    and every period in from..to {
      count_by(entries, period, longest) == 0 or any each in settled { each.period == period }
    }
}

// The entries for reports that are each added as soon as they're made, starting in `now`.
pub spec fn as_if_live(reports: [Report], now: Int) -> [Entry] {
  reports.map(report => Entry { report, added: max(now, report.reported) })
}
