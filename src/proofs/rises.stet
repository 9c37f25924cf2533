// Why a floor under each reading says just what all the rises of its pile do.
part of rises

// No floor is below the one before it, so none is below any earlier one in its pile.
proof fn floors_never_fall(
  weather: Weather,
  piled: [Reading],
  floors: [Int],
  earlier: Int,
  later: Int,
) {
  require is_in_pile_order(piled), are_floors(floors, weather, piled)
  require 0 <= earlier <= later < piled.size, in_same_pile(piled[earlier], piled[later])
  claim floors[earlier] <= floors[later]

  if earlier < later {
    floors_never_fall(weather, piled, floors, earlier, later - 1)
  }
}

pub proof fn floors_give_rises(weather: Weather, piled: [Reading], floors: [Int]) {
  require is_in_pile_order(piled), are_floors(floors, weather, piled)
  claim every earlier in piled {
    every later in piled { weather.allows_rise(earlier, later) }
  }

  // A board gains what fell, less what its floor rose by.
  prove every earlier in 0..piled.size {
    every later in 0..piled.size { weather.allows_rise(piled[earlier], piled[later]) }
  } by {
    if earlier <= later and in_same_pile(piled[earlier], piled[later]) {
      floors_never_fall(weather, piled, floors, earlier, later)
    }
  }
}

// The lowest that a floor can be, given its own reading and those before it in the pile.
spec fn lowest_floor(weather: Weather, piled: [Reading], at: Int) -> Int {
  if not 0 <= at < piled.size { return 0 }
  own = weather.fallen_before(piled[at].span.to.micros()) - piled[at].depth - piled[at].tolerance
  if at > 0 and in_same_pile(piled[at - 1], piled[at]) {
    max(own, lowest_floor(weather, piled, at - 1))
  } else {
    own
  }
}

pub spec fn lowest_floors(weather: Weather, piled: [Reading]) -> [Int] {
  range_list(0, piled.size).map(at => lowest_floor(weather, piled, at))
}

proof fn floor_leaves_room(weather: Weather, piled: [Reading], at: Int, later: Int) {
  require is_in_pile_order(piled), 0 <= at <= later < piled.size, piled[at].leads_to(piled[later])
  require every a in piled {
    every b in piled { weather.allows_rise(a, b) }
  }

  claim weather.fallen_before(piled[later].span.to.micros()) - lowest_floor(weather, piled, at)
    >= max(piled[later].depth - piled[later].tolerance, 0)

  if at > 0 and in_same_pile(piled[at - 1], piled[at]) {
    floor_leaves_room(weather, piled, at - 1, later)
  }
}

pub proof fn rises_give_floors(weather: Weather, piled: [Reading]) {
  require is_in_pile_order(piled)
  require every earlier in piled {
    every later in piled { weather.allows_rise(earlier, later) }
  }

  claim are_floors(lowest_floors(weather, piled), weather, piled)

  floors = lowest_floors(weather, piled)
  prove every at in 0..piled.size { is_floor(floors, at, weather, piled) } by {
    floor_leaves_room(weather, piled, at, at)
  }
}
