// What follows for a plot's readings from a season's records.
part of snowfall

proof fn readings_are_kept(earlier: Records, later: Records, before: [Reading], after: [Reading]) {
  require later.adds_to(earlier)
  require boards.are_readings_of(before, earlier.sweeps, earlier.measurements, earlier.allowance)
  require boards.are_readings_of(after, later.sweeps, later.measurements, later.allowance)
  claim every reading in before { after.has(reading) }
}

proof fn agreeing_readings_are_consistent(all: [Reading]) {
  require agree(all)
  claim every reading in all { not takes_part_in_contradiction(reading, all) }
}

proof fn truth_fits(records: Records, truth: Weather, held: [Int], found: [Reading]) {
  require records.are_true_of(truth, held)
  require boards.are_readings_of(found, records.sweeps, records.measurements, records.allowance)
  claim truth.fits(found)

  // A board that lost no more than is allowed had no more than its reading's most.
  prove every position, reading in found { truth.allows(reading) } by {
    permitted_loss_fits(records.allowance, reading, truth.snow_in(reading.span), held[position])
  }
}

proof fn still_fits(
  weather: Weather,
  records: Records,
  looser: Allowance,
  before: [Reading],
  after: [Reading],
) {
  require looser.covers(records.allowance), weather.fits(before)
  require boards.are_readings_of(before, records.sweeps, records.measurements, records.allowance)
  require boards.are_readings_of(after, records.sweeps, records.measurements, looser)
  claim weather.fits(after)

  prove every position, reading in after { reading.span == before[position].span }

  // No reading's most has shrunk.
  prove every position, reading in after { weather.allows(reading) } by {
    share_never_grows(records.allowance, reading.span, looser, reading.span)
    smaller_share_allows_more(weather, before[position], reading)
  }

  // More readings may count their rises now, but those held all along.
  prove every earlier in 0..after.size {
    every later in 0..after.size { weather.allows_rise(after[earlier], after[later]) }
  } by {
    if after[earlier].leads_to(after[later]) {
      boards.every_rise_counts(
        before, records.sweeps, records.measurements, records.allowance, earlier, later, weather,
      )
    }
  }
}

proof fn drop_never_fits(allowance: Allowance, earlier: Reading, later: Reading) {
  require earlier.span.from == later.span.from, earlier.span.to < later.span.to
  require allowance.is_applied_to(earlier), allowance.is_applied_to(later)
  require if allowance.has_thaw_in(earlier.span) { in_same_pile(earlier, later) }
  require not allowance.has_thaw_in(Span { from: earlier.span.to, to: later.span.to })
  require (earlier.depth - earlier.tolerance - 1) * allowance.sure_share_without_thaws(later.span)
    >= (later.depth + later.tolerance) * whole_share

  claim every weather: Weather {
    not (weather.only_adds() and weather.allows(earlier) and weather.allows(later))
      or is_drop(earlier, later)
  }

  prove earlier.depth - earlier.tolerance > later.most_fallen_without_thaws()

  // After a thaw that's a drop. With no thaw at all, the later reading's own most rules it out.
  prove if allowance.has_thaw_in(earlier.span) {
    in_same_spell(earlier, later)
  } else {
    later.thawed is none
  }
}
