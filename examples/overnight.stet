// Uses the library to work out one overnight figure.
import time
import zone { Zone }
import /src/boards { Measurement, Sweep }
import /src/readings { Span }
import /src/snowfall { Records, Season }

fn at(timestamp: Str) -> Moment { time.parse(timestamp) else panic("that's a timestamp") }

fn main() {
  evening = at("2027-01-04T19:00:00Z")
  morning = at("2027-01-05T06:00:00Z")
  records = Records {
    resort: Zone.new_utc(),
    sweeps: [Sweep { board: "new", at: at("2027-01-04T14:30:00Z") }],
    measurements: [
      Measurement { board: "new", at: evening, depth: 60, tolerance: 5 },
      Measurement { board: "new", at: morning, depth: 210, tolerance: 5 },
    ],
    lift_hours: [Span { from: at("2027-01-04T09:00:00Z"), to: at("2027-01-04T16:00:00Z") }],
  }

  season = Season(records)
  if season.figure(:overnight(morning)).advertised() is some(depth) {
    Console.print("{depth} mm since the lifts closed")  // 140 mm
  }
}
