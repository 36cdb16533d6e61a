// How a tracker works out its factors and estimates.
part of nowcast

fn Tracker.overall_factors(self, basis: Basis) -> List<GrowthFactor> {
  claim result == @learned_from(@accepted, basis)
  claim every delay, factor in result {
    history.is_learned(factor, @accepted, @first_period, @now - delay - 1, delay, basis)
  }

  factors = cycles.overall_factors(@folded, @rows, @now, basis)
  proof history.only_place_has_all(@accepted)
  proof history.own_factors_are_learned(
    factors,
    @folded,
    @accepted,
    @rows,
    @first_period,
    @now,
    0,
    1,
    basis,
  )
  factors
}

fn Tracker.own_factors(self, period: Int, basis: Basis) -> List<GrowthFactor> {
  spec own = @accepted_at(period)

  claim result == @learned_from(own, basis)
  claim every delay, factor in result {
    history.is_learned(factor, own, @first_period, @now - delay - 1, delay, basis)
  }

  place = cycles.place_of(period, @settings.cycle)
  factors = cycles.own_factors(@places, @rows, @now, place, basis)
  proof history.own_factors_are_learned(
    factors,
    @places[place].folded,
    @accepted,
    @rows,
    @first_period,
    @now,
    place,
    @places.size,
    basis,
  )
  factors
}

fn Tracker.estimate(self, age: Size, outlooks: [Outlook]) -> Estimate {
  proved require age < @rows.size and outlooks.size == @rows.size
  proved require history.are_outlooks(outlooks, @rows, @accepted, @first_period, @now, @settings)

  claim result.period == @now - age and @is_sound(result)

  proof history.row_is_exact(@accepted, @rows, @now, age, @settings.longest_delay)
  Estimate { period: @now - age, observed: @rows[age].total(), outlook: outlooks[age] }
}
