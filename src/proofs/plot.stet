// What follows for a whole plot from the claims about each dispute.
part of plot

proof fn disputes_are_exact(all: [Reading], found: [Dispute], trusted: [Reading]) {
  require every dispute in found { dispute.is_justified(all) }
  require the_rest_agree(all, found)
  require every reading in trusted {
    all.has(reading) and not any dispute in found { share_time(dispute.span, reading.span) }
  }

  claim found.is_empty() == agree(all)
  claim every position, reading in all {
    if is_named(position, found) { not trusted.has(reading) }
  }

  claim agree(trusted)

  if found.first() is some(dispute) {
    first = dispute.contradictions[0]
    contradiction_rules_out(picked(all, first.deep), picked(all, first.shallow), all)
  }

  prove every position, reading in all {
    if is_named(position, found) { not trusted.has(reading) }
  }

  prove every weather: Weather {
    if weather.only_adds() and every position, reading in all {
      is_named(position, found) or weather.allows(reading)
    } {
      weather.fits(trusted) and if found.is_empty() { weather.fits(all) }
    }
  }
}
