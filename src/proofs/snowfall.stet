// Why adding to a season's records only adds to its plot's readings.
part of snowfall

proof fn readings_are_kept(earlier: Records, later: Records, before: [Reading], after: [Reading]) {
  require later.adds_to(earlier)
  require boards.are_readings_of(before, earlier.sweeps, earlier.measurements, earlier.allowance)
  require boards.are_readings_of(after, later.sweeps, later.measurements, later.allowance)
  claim every reading in before { after.has(reading) }
}

proof fn agreeing_readings_are_consistent(all: [Reading]) {
  require agree(all)
  claim every reading in all { not takes_part_in_contradiction(reading, all) }
}
