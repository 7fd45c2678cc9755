// Reads the command line and the logs, and prints the report. No other module uses a port.
import cli
import filters
import io
import system
import ./balance { Row }
import ./columns
import ./condition
import ./events { Event }
import ./listing
import ./oddities { Warnings }
import ./order
import ./report
import ./rows
import ./schedule
import ./timeline
import ./volumes

// Rebuilds a cooling tower's water balance from its logs, and lists the rows that match.
data Options {
  // CSV files with the columns time, source and value (default: standard input)
  logs: List<cli.File>,
  flow: balance.Flow,        // litres a minute through the open blowdown valve
  by: Text?,                 // day, or shifts' start times such as 06:00,18:00, in place of hours
  zone: Text?,               // the plant's clock for --by, as in Europe/Berlin (default: UTC)
  unit: columns.Unit = :l,   // volumes in litres or cubic metres
  conditions: List<Text>,    // which rows to list, as in 'cycles < 3 and blowdown_l > 400'
  sorts: List<cli.AnyText>,  // columns to sort by, with - for descending, as in -blowdown_l,cycles
}

Options is cli.Cli {
  logs as "LOG",
  flow as "--flow LITRES",
  by as "--by ROWS",
  zone as "--zone ZONE",
  unit as "--units",
  conditions as "-w --where CONDITION",
  sorts as "-s --sort COLUMNS"
}

// The ways that a run can fail. A text is the message for the user.
type Failure =
  | bad_log(Text)
  | bad_option(Text)
  | read_failed(Text)
  | write_failed(Text)
  | reader_left

// Reads standard input if there's no file.
fn read_log(file: cli.File?) -> List<Event> {
  // The events are those of all that was read, so a failed read can't pass for an empty log.
  claim if succeeds {
    any io.Reader.read_all(_) returned contents {
      events.parse(contents.utf8_lossy()) returns parsed and parsed == result
    }
  }

  bytes = io.reader_or_stdin(file?.path()).read_all() catch e { fail Failure.read_failed("{e}") }

  // Bytes that aren't UTF-8 are harmless in an extra column, and are refused in any other.
  events.parse(bytes.utf8_lossy()) catch bad {
    name = if file is some(named) { "{named}" } else { "standard input" }
    fail Failure.bad_log("{name}, line {bad.line}: {bad.problem}")
  }
}

fn read_logs(files: [cli.File]) -> List<Event> {
  // Each log is read once, and none of its events is left out.
  claim if succeeds { read_log.calls.size == max(files.size, 1) }
  claim if succeeds {
    every file in files { read_log(file) returned _ }
  }

  claim if succeeds {
    every read_log(_) returned found { found.all(event => result.has(event)) }
  }

  if files.is_empty() { return read_log(none) }
  var log = List<Event>()
  for file in files { log.append(read_log(file)) }
  log
}

const bytes_per_write = 65_536

fn print_table(listed: [Row], layout: report.Layout) {
  claim if succeeds {
    io.printed() == layout.headings().bytes + listed.flat_map(row => layout.row(row).bytes)
  }

  var pending = layout.headings()
  for done, row in listed {
    invariant io.printed() is some(written)
      and written + pending.bytes
        == layout.headings().bytes + listed[..done].flat_map(shown => layout.row(shown).bytes)

    pending.add(layout.row(row))
    if pending.size >= bytes_per_write {
      io.write_stdout(pending)
      pending.clear()
    }
  }

  io.write_stdout(pending)
}

fn print_warnings(warnings: Warnings) {
  claim io.print_error.calls.size == report.warning_lines(warnings).size

  for line in report.warning_lines(warnings) { io.print_error("blowdown: warning: {line}") }
}

fn run(options: Options) {
  // A run that succeeds prints one table, and nothing else goes to standard output.
  claim never uses Stdout except [print_table]
  claim print_table.calls.size <= 1
  claim if succeeds { print_table returned _ }

  // There's no table if a log, a schedule, a condition or a sort order was refused.
  claim before print_table(_, _) {
    read_log never failed
      and events.parse never failed
      and schedule.parse never failed
      and condition.parse never failed
      and order.parse never failed
  }

  // The table is of the rows that were rebuilt from the logs, and chosen as the options say.
  claim before rows.rebuild(log, flow, rebuilt_by) {
    flow == options.flow
      and (schedule.parse(options.by, options.zone) returns asked and identical(asked, rebuilt_by))
      and any read_logs(files) returned read { identical(files, options.logs) and read == log }
  }

  claim before listing.choose(all, wanted, keys) {
    any rows.rebuild(_, _, rebuilt_by) returned rebuilt {
      rebuilt.rows == all
        and wanted.size == options.conditions.size
        and (every i, text in options.conditions {
          condition.parse(text, rebuilt_by, options.unit) returns rule
            and identical(rule, wanted[i])
        })
        and keys
          == options.sorts.flat_map(typed => order.parse(typed.text(), rebuilt_by, options.unit))
    }
  }

  claim before print_table(listed, layout) {
    (any listing.choose(_, _, _) returned chosen { chosen == listed })
      and any rows.rebuild(_, _, rebuilt_by) returned _ {
        layout == report.Layout(listed, rebuilt_by, options.unit)
      }
  }

  // If any --where compares cycles, no row without them is printed.
  claim before print_table(listed, _) {
    every text in options.conditions {
      if filters.parse(text) returns typed and condition.has_cycles_comparison(typed) {
        every row in listed { row.cycles is not none }
      }
    }
  }

  // However the table ends, the operator is told what was assumed in it. Any other way to write
  // would end the program on the spot if the reader went away, as `head` does.
  claim after rows.rebuild(_, _, _) returned rebuilt { print_warnings(rebuilt.warnings) called }

  claim never uses Stdout except [io.write_stdout]

  // The totals are of the rows in the table, and in its unit.
  claim before volumes.total(totalled, unit) {
    unit == options.unit and any print_table(listed, _) returned _ { listed == totalled }
  }

  by = schedule.parse(options.by, options.zone) catch e { fail Failure.bad_option(e.message) }
  wanted = options.conditions.map(text => condition.parse(text, by, options.unit)) catch e {
    fail Failure.bad_option("--where: {e.message}")
  }

  keys = options.sorts.flat_map(typed => order.parse(typed.text(), by, options.unit)) catch e {
    fail Failure.bad_option("--sort: {e.message}")
  }

  log = read_logs(options.logs)
  rebuilt = rows.rebuild(log, options.flow, by) catch e {
    fail Failure.bad_log(match e {
      rows.TooLong { span } => {
        limit = rows.max_hours.with_commas()
        "the logs span more than the limit of {limit} hours, from {span.from} to {span.to}"
      }
      balance.TooLarge { start } =>
        "the figures for {timeline.label(start)} are too large to work with"
    })
  }

  row_count = rebuilt.rows.size
  skipped = listing.count_skipped(rebuilt.rows, wanted)
  listed = listing.choose(take rebuilt.rows, wanted, keys)
  print_table(listed, report.Layout(listed, by, options.unit)) catch e {
    print_warnings(rebuilt.warnings)
    if e.reason is :closed { fail Failure.reader_left }
    fail Failure.write_failed("the output is incomplete: {e.text()}")
  }

  for line in report.summary_lines(listed, row_count, skipped, by, options.unit) {
    io.print_error(line)
  }

  print_warnings(rebuilt.warnings)
}

// Prints the message on standard error, with any control characters escaped, and returns the code.
fn report_error(exit_code: u8, message: Str) -> u8 {
  claim result == exit_code

  io.report(exit_code, "blowdown: {system.unquoted_line(message)}")
}

fn main() -> u8 {
  // Apart from --help, the exit code is 0 only after a whole table, and nothing else is printed.
  claim if result == 0 { run returned _ or cli.report returned 0 }
  claim never uses Stdout except [run, cli.read, cli.report]

  options = cli.read<Options>("blowdown") catch e { return cli.report(e) }
  run(options) catch failure {
    return match failure {
      :bad_log(message) => report_error(1, message)
      :bad_option(message) | :read_failed(message) => report_error(2, message)
      :write_failed(message) => report_error(3, message)
      :reader_left => 141  // as a shell reports a closed pipe
    }
  }

  0
}
