// Why a dispute's span is just one chain of overlapping readings.
part of disputes

spec fn Chain.holds_its_readings(self, readings: [Reading]) -> Bool {
  is_unbroken(@span, readings) and every position in @positions {
    position < readings.size and readings[position].span.is_inside(@span)
  }
}

spec fn are_chains(found: [Chain], readings: [Reading]) -> Bool {
  (every chain in found { chain.holds_its_readings(readings) }) and every later in 0..found.size {
    every earlier in 0..later { found[earlier].span.to <= found[later].span.from }
  }
}

spec fn is_in_a_chain(position: Int, found: [Chain]) -> Bool {
  any chain in found {
    any member in chain.positions { member == position }
  }
}

proof fn chain_is_whole(found: [Chain], at: Int, readings: [Reading]) {
  require 0 <= at < found.size, are_chains(found, readings)
  require every position in 0..readings.size { is_in_a_chain(position, found) }
  claim is_whole_chain(found[at].span, readings)

  prove every position, reading in readings {
    reading.span.is_inside(found[at].span) or not share_time(found[at].span, reading.span)
  } by {
    prove is_in_a_chain(position, found)
  }
}
