// Why readings that don't overlap can't contradict each other: one weather can be patched into
// another.
part of readings

spec fn Fall.is_in(self, spans: [Span]) -> Bool {
  any span in spans { span.from.micros() <= @at < span.to.micros() }
}

// Follows `patch` during the spans, and this weather the rest of the time.
pub spec fn Weather.patched(self, patch: Weather, spans: [Span]) -> Weather {
  Weather {
    falls: @falls.filter(fall => not fall.is_in(spans))
      + patch.falls.filter(fall => fall.is_in(spans)),
  }
}

pub proof fn patched_snow(weather: Weather, patch: Weather, spans: [Span], span: Span) {
  spec patched = weather.patched(patch, spans)

  claim if weather.only_adds() and patch.only_adds() { patched.only_adds() }
  claim if every other in spans { not share_time(other, span) } {
    patched.snow_in(span) == weather.snow_in(span)
  }

  claim if any other in spans { span.is_inside(other) } {
    patched.snow_in(span) == patch.snow_in(span)
  }

  split_snow(weather.falls, spans, span)
  split_snow(patch.falls, spans, span)
}

proof fn split_snow(falls: [Fall], spans: [Span], span: Span) {
  spec all = Weather { falls }.snow_in(span)
  spec outside = Weather { falls: falls.filter(fall => not fall.is_in(spans)) }.snow_in(span)
  spec inside = Weather { falls: falls.filter(fall => fall.is_in(spans)) }.snow_in(span)

  claim outside + inside == all
  claim if every other in spans { not share_time(other, span) } { inside == 0 }
  claim if any other in spans { span.is_inside(other) } { outside == 0 }

  if falls.size > 0 { split_snow(falls[..falls.size - 1], spans, span) }
}

pub proof fn agree_apart(outside: [Reading], inside: [Reading], span: Span) {
  require agree(outside), every reading in outside { not share_time(span, reading.span) }
  require agree(inside), every reading in inside { reading.span.is_inside(span) }
  claim agree(outside + inside)

  prove every weather: Weather {
    every patch: Weather {
      if weather.fits(outside) and patch.fits(inside) { agree(outside + inside) }
    }
  } by {
    patched = weather.patched(patch, [span])
    patched_snow(weather, patch, [span], span)
    prove every reading in outside + inside { patched.allows(reading) } by {
      patched_snow(weather, patch, [span], reading.span)
    }
  }
}
