// Writes the command's output: a table of figures, and then any disputes.
import printf
import unicode
import zone { Zone }
import ./disputes { Contradiction }
import ./logbook { Logbook }
import ./readings { Reading, Span }
import ./rises { Rise }
import ./snowfall { Figure, Season, Window }
import ./units { Unit }

pub fn write(logbook: Logbook, season: Season) -> Text {
  unit = logbook.unit else :millimeters
  var rows: List<List<Text>> = [["window", "from", "to", "advertise", "could have fallen"]]
  for window in logbook.windows {
    rows.push(row(window, season.figure(window), season.resort, unit))
  }

  var report = unicode.format_table(rows, [:left, :left, :left, :right, :left])
  for dispute in season.plot.disputes {
    report.add("\nNo figure can use the readings {span_text(dispute.span, season.resort)}.\n")
    for contradiction in dispute.contradictions {
      report.add(explain(contradiction, logbook, season))
    }
  }

  report
}

fn row(window: Window, figure: Figure, resort: Zone, unit: Unit) -> List<Text> {
  (kind, to) = match window {
    :overnight(at) => ("overnight", at)
    :daily(at) => ("daily", at)
    :storm(span) => ("storm", span.to)
  }

  from = match figure {
    :bounded(span, _) | :disputed(span) => time_text(span.from, resort)
    :no_closing | :no_lift_hours(_) => "-"
  }

  advertised = if figure.advertised_in(unit) is some(amount) { "{amount}" } else { "-" }
  [kind, from, time_text(to, resort), advertised, bounds_text(figure)]
}

// The unit changes no cell of a row but the one under "advertise".
pub proof fn unit_changes_one_cell(window: Window, figure: Figure, resort: Zone, unit: Unit) {
  claim if row(window, figure, resort, :millimeters) returns plain
      and row(window, figure, resort, unit) returns converted {
    converted.size == plain.size
      and every column in 0..plain.size { column == 3 or converted[column] == plain[column] }
  }
}

fn bounds_text(figure: Figure) -> Text {
  match figure {
    :bounded(_, bounds) => match bounds.most {
      some(most) => "{bounds.least} to {most} mm"
      none => "{bounds.least} mm or more"
    }
    :disputed(_) => "unknown: the readings contradict each other"
    :no_closing => "unknown: the lifts hadn't closed yet"
    :no_lift_hours(date) => "unknown: no lift hours for {date}"
  }
}

fn explain(contradiction: Contradiction, logbook: Logbook, season: Season) -> Text {
  all = season.plot.readings
  needed = contradiction.needed(all)
  allowed = contradiction.allowed(all)

  (verb, but) = if contradiction.is_drop {
    ("lay on the board", "but with no thaw since,")
  } else {
    ("fell", "but")
  }

  var text = "  At least {needed} mm {verb} according to\n"
  for position in contradiction.deep { text.add("{cite(position, all[position], logbook)}\n") }
  for rise in contradiction.rises { text.add(cite_rise(rise, all, logbook)) }
  if contradiction.shallow.is_empty() { return text + "  but no time passed\n" }

  text.add("  {but} there's room for at most {allowed} mm in\n")
  for position in contradiction.shallow {
    reading = all[position]
    settling = settling_text(reading, contradiction.room_in(reading))
    text.add("{cite(position, reading, logbook)}{settling}\n")
  }

  text
}

fn settling_text(reading: Reading, room: Int) -> Text {
  if room > reading.most_on_board() { ", or {room} mm before settling" } else { "" }
}

fn cite(position: Size, reading: Reading, logbook: Logbook) -> Text {
  line = logbook.measurement_lines[position]
  board = board_text(position, logbook)
  span = span_text(reading.span, logbook.records.resort)
  "    line {line}: board {board}, {reading.depth} ± {reading.tolerance} mm {span}"
}

fn cite_rise(rise: Rise, all: [Reading], logbook: Logbook) -> Text {
  lines = "{logbook.measurement_lines[rise.earlier]} and {logbook.measurement_lines[rise.later]}"
  board = board_text(rise.earlier, logbook)
  span = span_text(rise.span(all), logbook.records.resort)
  "    lines {lines}: board {board}, up by at least {rise.least(all)} mm {span}\n"
}

fn board_text(position: Size, logbook: Logbook) -> Text {
  printf.replace_control_chars(logbook.records.measurements[position].board)
}

fn span_text(span: Span, resort: Zone) -> Text {
  "from {time_text(span.from, resort)} to {time_text(span.to, resort)}"
}

// Writes a time as the logbook would: with seconds or an offset only if it needs them.
fn time_text(at: Moment, resort: Zone) -> Text {
  local = resort.to_local(at)
  seconds = if local.time.second == 0 and at == at.round_down(1s) { "" } else { ":%S%.f" }
  offset = if resort.to_moment(local) is :ambiguous(_, _) { "%:z" } else { "" }
  resort.format("%Y-%m-%dT%H:%M{seconds}{offset}", at)
}
