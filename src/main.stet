// ticks [FILE]
//
// Reads saved charts, and reports how each one's axis would change.
import cli
import csv
import io
import system
import ./cells
import ./changes { Change }
import ./groups { Grouped }
import ./reading
import ./report

const exit_refused: u8 = 1
const exit_bad_input: u8 = 2
const exit_lost_output: u8 = 3

// Compares the old and new axes of saved charts. FILE, or standard input, is CSV with the columns
// name, scale (linear or log), min, max and, optionally, width (in pixels), whole (yes if the ticks
// have to be whole numbers), include (numbers that the axis has to reach) and group (a name for
// charts that share an axis).
data Options {
  file: cli.FileOrDash?,
  changed: Bool,  // leave out the charts that would look the same
  brief: Bool,    // print one line for each chart, with no drawings
  short: Bool,    // label big numbers on the new axes as 25k and 1.5M
}

Options is cli.Cli { file as "FILE" }

type BadInput { message: Text }

fn read_charts(file: cli.FileOrDash?) -> reading.Saved {
  bytes = io.reader_or_stdin(file?.path()).read_all() catch e { fail BadInput { message: "{e}" } }
  text = bytes.utf8() else fail BadInput { message: "the input isn't UTF-8" }
  reading.read(text) catch e {
    fail match e {
      csv.ParseError(problem) => BadInput {
        message: "line {problem.line}: {problem.kind.message()}",
      }
      cells.MissingColumn(column) => BadInput { message: "there's no {column.name} column" }
    }
  }
}

// Returns how each chart changes.
fn print_report(grouped: Grouped, options: Options) -> List<Change> {
  var found = List<Change>()
  io.with_stdout(add => {
    for index, chart in grouped.charts {
      comparison = changes.compare(chart, grouped.axis_of(index))
      found.push(comparison.change)
      if options.changed and comparison.change is :same { continue }
      add(report.headline(chart, comparison))
      if not options.brief { add(report.details(chart, comparison)) }
    }

    add(report.summary(found, grouped.bad_rows.size))
  })

  found
}

fn main() -> u8 {
  options = cli.read<Options>("ticks") catch e { return cli.report(e) }
  saved = read_charts(options.file) catch e {
    return io.report(exit_bad_input, "ticks: {system.unquoted_line(e.message)}")
  }

  grouped = Grouped.of(saved, if options.short { :short } else { :usual })

  // A log line would quote a group's name, and cut a long one short.
  for row in grouped.bad_rows { io.print_error("ticks: {report.complaint(row)}") }

  found = print_report(grouped, options) catch e {
    return io.report(exit_lost_output, "ticks: the output is incomplete: {e}")
  }

  if not grouped.bad_rows.is_empty() { return exit_bad_input }
  if found.has(:refused) { exit_refused } else { 0 }
}
