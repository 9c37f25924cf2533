import ./samples { hour, on_board, reading }

fn swept(board: Str, at: Int) -> Sweep { Sweep { board, at: hour(at) } }

fn measured(board: Str, at: Int, depth: Int) -> Measurement {
  Measurement { board, at: hour(at), depth, tolerance: 2 }
}

// What `measured` gives if nothing can be lost.
fn read(board: Str, from: Int, to: Int, depth: Int) -> Reading {
  on_board(board, reading(from, to, depth, 2)).without_rises()
}

test "a measurement counts from its own board's last sweep, in whatever order they're listed" {
  sweeps = [swept("a", 20), swept("b", 5), swept("a", 0), swept("a", 40)]
  measurements = [measured("a", 30, 7), measured("b", 30, 50), measured("a", 10, 20)]
  expect to_readings(sweeps, measurements)
    == [read("a", 20, 30, 7), read("b", 5, 30, 50), read("a", 0, 10, 20)]
}

test "measuring a board doesn't clear it" {
  expect to_readings([swept("a", 0)], [measured("a", 5, 10), measured("a", 9, 30)])
    == [read("a", 0, 5, 10), read("a", 0, 9, 30)]
}

test "a board is measured before it's swept at the same moment" {
  expect to_readings([swept("a", 0), swept("a", 5)], [measured("a", 5, 10)])
    == [read("a", 0, 5, 10)]
}

test "a measurement needs an earlier sweep of its board" {
  unswept = each(measured("b", 9, 10), measured("a", 5, 10), measured("a", 4, 10))
  expect to_readings([swept("a", 5)], [measured("a", 6, 1), unswept]) fails NeverSwept {
    position: 1,
  }
}

test "the first sweep in the list whose board is never read is refused" {
  sweeps = [swept("a", 0), swept("c", 9), swept("b", 2), swept("c", 1)]
  expect to_readings(sweeps, [measured("a", 5, 10)]) fails NeverRead { position: 1 }
}

test "a board that's been read may be swept again, and not read since" {
  expect to_readings([swept("a", 0), swept("a", 9)], [measured("a", 5, 10)]).size == 1
}

test "a measurement with no sweep is reported before a sweep with no measurement" {
  expect to_readings([swept("A", 0)], [measured("a", 5, 10)]) fails NeverSwept { position: 0 }
}

type Hour = Int where 1 <= it <= 9

test "a slip in one board's name is always noticed" (visits: [(Bool, Hour, Bool); 6], slip: u8) {
  var sweeps: List<Sweep> = [swept("a", 0), swept("b", 0)]
  var measurements: List<Measurement> = [measured("a", 10, 5), measured("b", 10, 5)]
  for (is_a, at, is_sweep) in visits {
    board = if is_a { "a" } else { "b" }
    if is_sweep { sweeps.push(swept(board, at)) } else { measurements.push(measured(board, at, 5)) }
  }

  expect to_readings(sweeps, measurements).size == measurements.size
  at = Int(slip) % (sweeps.size + measurements.size)
  if at < sweeps.size { sweeps[at].board = "A" } else { measurements[at - sweeps.size].board = "A" }

  expect to_readings(sweeps, measurements) fails _
}
