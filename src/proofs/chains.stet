// Why a dispute's span is just one chain of overlapping readings, and why chains can be judged one
// at a time.
part of disputes

spec fn Chain.holds_its_readings(self, readings: [Reading]) -> Bool {
  is_unbroken(@span, readings) and every position in @positions {
    position < readings.size and readings[position].span.is_inside(@span)
  }
}

spec fn are_chains(found: [Chain], readings: [Reading]) -> Bool {
  (every chain in found { chain.holds_its_readings(readings) }) and every later in 0..found.size {
    every earlier in 0..later { found[earlier].span.to <= found[later].span.from }
  }
}

spec fn is_in_a_chain(position: Int, found: [Chain]) -> Bool {
  any chain in found {
    any member in chain.positions { member == position }
  }
}

proof fn chain_is_whole(found: [Chain], at: Int, readings: [Reading]) {
  require 0 <= at < found.size, are_chains(found, readings)
  require every position in 0..readings.size { is_in_a_chain(position, found) }
  claim is_whole_chain(found[at].span, readings)
}

spec fn Chain.is_named_or_believed(
  self,
  readings: [Reading],
  disputes: [Dispute],
  believed: [Reading],
) -> Bool {
  every position in @positions {
    position < readings.size and (is_named(position, disputes) or believed.has(readings[position]))
  }
}

proof fn believed_are_the_rest(
  found: [Chain],
  readings: [Reading],
  disputes: [Dispute],
  believed: [Reading],
) {
  require every position in 0..readings.size { is_in_a_chain(position, found) }
  require every chain in found { chain.is_named_or_believed(readings, disputes, believed) }
  require agree(believed)
  claim the_rest_agree(readings, disputes)
}
