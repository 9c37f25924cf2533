// snowfall [LOGBOOK]
//
// Reads the named logbook, or standard input if there's none, and prints a figure for each window.
import cli
import io
import system
import ./boards { NeverRead, NeverSwept }
import ./lifts { TooLong }
import ./logbook
import ./report
import ./snowfall { Season }

// Bounds the snowfall in each window of a logbook, and names contradictory readings.
data Options { logbook: cli.File? }

Options is cli.Cli { logbook as "LOGBOOK" }

// The ways that a run can fail. Each one holds the message for the user.
type Failure = bad_input(Text) | write_failed(Text)

fn read_input(file: cli.File?) -> Text fails Failure {
  bytes = io.reader_or_stdin(file?.path()).read_all() catch e { fail :bad_input("{e}") }
  bytes.into_text() else fail :bad_input("the logbook isn't UTF-8")
}

// Returns whether all the readings agree.
fn run(options: Options) -> Bool fails Failure {
  text = read_input(options.logbook)
  book = logbook.parse(text) catch bad { fail :bad_input("line {bad.number}: {bad.message}") }
  season = Season(book.records) catch refusal {
    fail :bad_input(match refusal {
      NeverSwept { position } => {
        board = book.records.measurements[position].board
        "line {book.measurement_lines[position]}: board {board} has no sweep before this reading"
      }
      NeverRead { position } => {
        board = book.records.sweeps[position].board
        "line {book.sweep_lines[position]}: board {board} is swept but never read"
      }
      TooLong { position } =>
        "line {book.lift_lines[position]}: the lift hours last more than 24 hours"
    })
  }

  io.with_stdout(printer => printer(report.write(book, season))) catch e {
    fail :write_failed("the output is incomplete: {e.text()}")
  }

  season.plot.disputes.is_empty()
}

// Prints the message on standard error, with any control characters escaped, and returns the code.
fn report_error(exit_code: u8, message: Str) -> u8 {
  io.report(exit_code, "snowfall: {system.unquoted_line(message)}")
}

fn main() -> u8 {
  options = cli.read<Options>("snowfall") catch e { return cli.report(e) }
  readings_agree = run(options) catch failure {
    return match failure {
      :bad_input(message) => report_error(2, message)
      :write_failed(message) => report_error(3, message)
    }
  }

  if readings_agree { 0 } else { report_error(1, "some readings contradict each other") }
}
