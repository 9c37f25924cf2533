// What follows for a plot's readings from a season's records.
part of snowfall

proof fn readings_are_kept(earlier: Records, later: Records, before: [Reading], after: [Reading]) {
  require later.adds_to(earlier)
  require boards.are_readings_of(before, earlier.sweeps, earlier.measurements, earlier.allowance)
  require boards.are_readings_of(after, later.sweeps, later.measurements, later.allowance)
  claim every reading in before { after.has(reading) }
}

proof fn agreeing_readings_are_consistent(all: [Reading]) {
  require agree(all)
  claim every reading in all { not takes_part_in_contradiction(reading, all) }
}

proof fn truth_fits(records: Records, truth: Weather, held: [Int], found: [Reading]) {
  require records.are_true_of(truth, held)
  require boards.are_readings_of(found, records.sweeps, records.measurements, records.allowance)
  claim truth.fits(found)

  prove every position, reading in found {
    records.is_since_sweep(reading.span, records.measurements[position])
      and records.allowance.permits(reading.span, truth.snow_in(reading.span), held[position])
  }

  prove every position, reading in found { truth.allows(reading) } by {
    permitted_loss_fits(records.allowance, reading, truth.snow_in(reading.span), held[position])
  }
}
