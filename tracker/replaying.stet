// How a tracker takes in a whole history, for both `replay` and `catch_up`.
part of nowcast

// Returns the periods that settle if `keeps_settled`, and otherwise an empty list. It's inline so
// that neither caller pays for the choice.
inline fn Tracker.add_as_made(
  edit self,
  reports: [Report],
  now: Int,
  keeps_settled: Bool,
) -> List<Settled> fails Refused {
  spec longest = old @settings.longest_delay

  claim if succeeds { @has_replayed(old self, reports, now) }
  claim if fails Refused(refused) { @has_refused_replay(old self, reports, now, refused) }
  claim if succeeds and keeps_settled {
    history.lists_settled(result, @accepted, (old self).oldest(), @oldest(), longest)
      and @has_forecasts_of(result)
  }

  in_order = in_order_made(reports)
  if @replay_refusal(in_order, now) is some(refused) { fail refused }

  var settled = List<Settled>()
  for at, report in in_order {
    invariant @now == if at == 0 { old @now } else { max(old @now, in_order[at - 1].reported) }
    invariant @accepted == old @accepted + history.as_if_live(in_order[..at], old @now)
    invariant @tally.total() == (old @tally).total() + in_order[..at].sum(each => each.count)

    // Later reports change neither the counts nor the forecasts of the periods that have settled.
    invariant if keeps_settled {
      history.lists_settled(settled, @accepted, (old self).oldest(), @oldest(), longest)
        and @has_forecasts_of(settled)
    }

    if not keeps_settled {
      @advance_to(report.reported)
    } else if report.reported > @now {
      // That test is only for speed. It saves appending an empty list for most of the reports.
      settled.append(@advance_to(report.reported))
    }

    spec before = self
    @accept(report)
    if keeps_settled {
      proof adding_keeps_the_settled(before, report, settled, (old self).oldest())
    }
  }

  last_settled = @advance_to(now)
  if keeps_settled { settled.append(last_settled) }
  settled
}

// Returns the first report that would be refused if each were added as it was made. That can be
// told without advancing, since a period that settles before one of its reports is made only makes
// that report too late.
fn Tracker.replay_refusal(self, in_order: [Report], now: Int) -> Refused? {
  spec last = max(@now, now)

  claim (result is none) == @accepts(in_order, last)
  claim if result is some(refused) { @is_reason_true(refused, in_order, last) }

  var room = @room()
  for at, report in in_order {
    invariant room == @room() - in_order[..at].sum(each => each.count)
    invariant every each in in_order[..at] { @allows(each, last) }

    if @common_refusal(report, max(@now, now)) is some(reason) { return Refused { report, reason } }
    if report.count > room { return Refused { report, reason: :total_too_large } }
    room -= report.count
  }

  none
}

fn in_order_made(reports: [Report]) -> List<Report> {
  claim is_permutation(result, reports)
  claim every at in 1..result.size { result[at - 1].reported <= result[at].reported }

  reports.sorted_by(each => each.reported)
}
