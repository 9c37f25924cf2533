// Runs the real main on a simulated machine. The tests here are about files, streams and the bytes
// of a logbook. Those in end_to_end/ use the same helpers to try its reports, a topic to a file.
import tasks
import server/scenarios { CommandResult, run_command, start_command }

const readme: Str = embed "../README.md"
const morning: Str = embed "../examples/morning.log"
const january: Str = embed "../examples/january.log"
const settling: Str = embed "../examples/settling.log"
const inches: Str = embed "../examples/inches.log"

fn with_tool(scene: fn()) {
  scenarios.run(main, autostart: false, files: [("january.log", january)], scene)
}

// Runs the command once, with this logbook as its standard input.
pub fn run_on(logbook: Str) -> CommandResult {
  var ended = CommandResult {}
  with_tool(() => { ended = run_command("", input: logbook) })
  ended
}

// The three ways that a run can end.
pub fn agreed(stdout: Str) -> CommandResult { CommandResult { stdout } }

pub fn disputed(stdout: Str) -> CommandResult {
  CommandResult { exit_code: 1, stdout, stderr: "snowfall: some readings contradict each other\n" }
}

pub fn refusal(message: Str) -> CommandResult {
  CommandResult { exit_code: 2, stderr: "snowfall: {message}\n" }
}

// What the command prints below its table.
pub fn disputes_in(logbook: Str) -> Text { run_on(logbook).stdout.cut_text("\n\n").1 else "" }

// The report, or the complaint with its line number. It skips the simulated machine, to be quick.
fn outcome(text: Str) -> Text {
  book = logbook.parse(text) catch bad { return "line {bad.number}: {bad.message}" }
  report.write(book, Season(book.records))
}

table LineEnding  | text: Str {
  line_feed       | "\n"
  carriage_return | "\r"
  both            | "\r\n"
}

test "README.md's first logbook gives the report that it shows" with scenarios {
  shown = readme.replace("\n    ", "\n")
  ended = run_on(morning)
  expect shown.contains(morning)
  expect shown.contains("this report:\n\n{ended.stdout}\n") and ended.exit_code == 0
}

test "the example's figures, as worked out by hand" with scenarios {
  stdout = """
    window     from              to                advertise  could have fallen
    overnight  2027-01-04T16:00  2027-01-05T06:00     140 mm  140 to 215 mm
    overnight  2027-01-04T16:00  2027-01-06T06:00     290 mm  290 to 370 mm
    daily      2027-01-05T06:00  2027-01-06T06:00     145 mm  145 to 155 mm
    storm      2027-01-04T06:00  2027-01-06T06:00     400 mm  400 to 415 mm
    storm      2027-01-04T06:00  2027-01-06T12:00     400 mm  400 mm or more

    """

  with_tool(() => {
    expect run_command("january.log") == agreed(stdout)
    expect run_command("", input: january) == agreed(stdout)
  })
}

test "a lone carriage return ends a line and its comment, and is counted" with scenarios {
  lines: List<Text> = [
    "# January\r",
    "zone America/Denver\r\n",
    "lifts 2027-01-04T08:30 2027-01-04T16:00\r\n",
    "sweep new 2027-01-04T16:00  # at closing\r",
    "read new 2027-01-05T06:00 100 5\r\r",
    "sweep storm 2027-01-04T16:00\n",
    "read storm 2027-01-05T06:00 50 5\r",
    "overnight 2027-01-05T06:00\r",
  ]

  stdout = """
    window     from              to                advertise  could have fallen
    overnight  2027-01-04T16:00  2027-01-05T06:00          -  unknown: the readings contradict each other

    No figure can use the readings from 2027-01-04T16:00 to 2027-01-05T06:00.
      At least 95 mm fell according to
        line 5: board new, 100 ± 5 mm from 2027-01-04T16:00 to 2027-01-05T06:00
      but there's room for at most 55 mm in
        line 8: board storm, 50 ± 5 mm from 2027-01-04T16:00 to 2027-01-05T06:00

    """

  expect run_on(lines.join("")) == disputed(stdout)
}

test "which line endings a logbook has never changes its report" (endings: [LineEnding; 7]) {
  plain: Text =
    each(january, settling, inches, january.replace("330 10", "130 10"), "{january}snow")
  var mixed = ""
  for at, line in plain.lines() {
    mixed.add(line)

    // A line feed straight after a carriage return would join it in one ending.
    ending = endings[at % endings.size]
    mixed.add(if mixed.ends_with("\r") and ending == :line_feed { "\r\n" } else { ending.text })
  }

  expect outcome(mixed) == outcome(plain)
}

test "input that can't be used is refused, with nothing printed" with scenarios {
  with_tool(() => {
    expect run_command("x") == refusal(`"x": no such file or folder`)
    expect run_command("", input: "zone UTC\ndaily") == refusal("line 2: expected: daily TIME")
    expect run_command("", input: "zone UTC\n\nread a 2027-01-01T06:00 5 1")
      == refusal("line 3: board a has no sweep before this reading")

    second_unswept =
      "zone UTC\nsweep a 2027-01-01T00:00\nread a 2027-01-01T06:00 5 1\nread b 2027-01-01T06:00 5 1"
    expect run_command("", input: second_unswept)
      == refusal("line 4: board b has no sweep before this reading")

    scenarios.write_file("binary", [u8(0xff)])
    expect run_command("binary") == refusal("the logbook isn't UTF-8")
  })
}

// Changes one byte of a valid input, or truncates the input there.
test "damaged input doesn't hang or crash the program" (position: u16, new_byte: u8?) {
  var input = copy each(january, settling, inches).bytes
  index = Int(position) * 7 % input.size
  if new_byte is some(byte) { input[index] = byte } else { input.truncate(index) }
  _ = tasks.isolated(limits: tasks.Limits { cpu: :total(1s), memory: 1 << 28 }, () => {
    book = logbook.parse(input.utf8_lossy()) catch _ { return 0 }
    season = Season(book.records) catch _ { return 0 }
    report.write(book, season).size
  })
}

test "a reader that goes away ends the tool with 141" with scenarios {
  with_tool(() => {
    process = start_command("january.log")
    process.close_output()
    expect process.wait_for_exit(1m) == 141
  })
}

test "a file in a folder is read past its byte-order mark, with night hours and a wind hold"
    with scenarios {
  input = """
    zone America/Denver
    lifts 2027-01-04T09:00 2027-01-04T16:00
    lifts 2027-01-04T15:00 2027-01-04T21:00  # The night chair.
    lifts 2027-01-05T09:00 2027-01-05T11:00  # Then a wind hold.
    lifts 2027-01-05T13:00 2027-01-05T16:00
    sweep new 2027-01-04T16:00
    read new 2027-01-04T21:00 40 5
    read new 2027-01-05T10:00 150 5
    read new 2027-01-05T11:00 160 5
    read new 2027-01-05T14:00 220 5
    overnight 2027-01-04T18:00
    overnight 2027-01-04T21:00
    overnight 2027-01-05T10:00
    overnight 2027-01-05T14:00
    """

  stdout = """
    window     from              to                advertise  could have fallen
    overnight  -                 2027-01-04T18:00          -  unknown: the lifts hadn't closed yet
    overnight  2027-01-04T21:00  2027-01-04T21:00       0 mm  0 to 0 mm
    overnight  2027-01-04T21:00  2027-01-05T10:00     100 mm  100 to 120 mm
    overnight  2027-01-05T11:00  2027-01-05T14:00      50 mm  50 to 70 mm

    """

  scenarios.run(main, autostart: false, files: [("logs/january.log", "\u{feff}{input}")], () => {
    expect run_command("logs/january.log") == agreed(stdout)
  })
}
