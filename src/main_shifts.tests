// Whole runs: days and shifts, with --by and --zone.
import server/scenarios { CommandResult, run_command }
import ./commands { both, expect_table_and_no_warning, refusal, run_on, span_refusal, with_tool }
import ./model_warnings { warning }

test "a day is worked out from all of its own readings" with scenarios {
  log = """
    2027-01-05T07:00:00Z,makeup,400
    2027-01-05T09:00:00Z,basin,1000
    2027-01-05T09:30:00Z,basin,1200
    2027-01-05T12:00:00Z,valve,open
    2027-01-05T12:10:00Z,valve,close
    2027-01-05T17:00:00Z,basin,2000
    2027-01-05T23:55:00Z,valve,open
    2027-01-06T00:15:00Z,valve,close
    2027-01-06T09:00:00Z,basin,1500
    2027-01-08T00:00:00Z,makeup,410

    """
  expected = """
    start                 span_s  open_s  makeup_l  blowdown_l  evaporation_l  makeup_us  basin_us  cycles
    2027-01-05T00:00:00Z   61200     900    2100.0       600.0         1500.0     400.00   1400.00    3.50
    2027-01-06T00:00:00Z   86400     900                 600.0                             1500.00
    2027-01-07T00:00:00Z   86400       0                   0.0
    2027-01-08T00:00:00Z       0       0                   0.0                    410.00
    """
  with_tool(() => {
    result = run_on([log], "--by day")
    expect result.exit_code == 0 and result.stdout == "{expected}\n"
    expect result.stderr == """
      4 of 4 days listed: makeup 2100.0 l, blowdown 1200.0 l, evaporation 1500.0 l.
      Makeup and evaporation leave out 3 days with no estimate.
      {warning(:missing, "2027-01-06T00:15:00.000Z")}

      """
  })
}

test "a log with no events has no days" with scenarios {
  with_tool(() => {
    expect run_on([""], "--by day") == CommandResult {
      stdout: "start  span_s  open_s  makeup_l  blowdown_l  evaporation_l  makeup_us  basin_us  cycles\n",
      stderr: "0 of 0 days listed.\n",
    }
  })
}

test "shifts are numbered as they're typed, and can be searched and sorted" with scenarios {
  moves = """
    2027-01-05T04:50:00Z,valve,open
    2027-01-05T05:20:00Z,valve,close
    2027-01-05T22:45:00Z,valve,open
    2027-01-05T23:15:00Z,valve,close
    2027-01-06T06:00:00Z,valve,open
    2027-01-06T06:05:00Z,valve,close

    """
  probes = """
    2027-01-05T06:00:00+01:00,makeup,400
    2027-01-05T13:59:59+01:00,basin,1100
    2027-01-05T14:00:00+01:00,basin,1800
    2027-01-05T16:00:00+01:00,makeup,400
    2027-01-05T23:00:00+01:00,makeup,300
    2027-01-06T04:00:00+01:00,basin,1000

    """
  all = """
    start                      shift  span_s  open_s  makeup_l  blowdown_l  evaporation_l  makeup_us  basin_us  cycles
    2027-01-04T22:00:00+01:00      1     600     600                 400.0
    2027-01-05T06:00:00+01:00      2   28800    1200    2200.0       800.0         1400.0     400.00   1100.00    2.75
    2027-01-05T14:00:00+01:00      3   28800       0                   0.0                    400.00   1800.00    4.50
    2027-01-05T22:00:00+01:00      1   28800    1800    4000.0      1200.0         2800.0     300.00   1000.00    3.33
    2027-01-06T06:00:00+01:00      2    3900     300                 200.0
    """
  chosen = """
    start                      shift  span_s  open_s  makeup_l  blowdown_l  evaporation_l  makeup_us  basin_us  cycles
    2027-01-05T22:00:00+01:00      1   28800    1800    4000.0      1200.0         2800.0     300.00   1000.00    3.33
    2027-01-05T06:00:00+01:00      2   28800    1200    2200.0       800.0         1400.0     400.00   1100.00    2.75
    """
  by = "--by 22:00,06:00,14:00 --zone Europe/Berlin"
  with_tool(() => {
    result = run_on([moves, probes], by)
    expect_table_and_no_warning(result, all)
    expect result.stderr.starts_with("5 of 5 shifts listed: ")

    search = run_on([moves, probes], "{by} --where 'cycles < 3 or shift = 1' --sort -start")
    expect_table_and_no_warning(search, chosen)
    expect search.stderr == """
      2 of 5 shifts listed: makeup 6200.0 l, blowdown 2000.0 l, evaporation 4200.0 l.
      The search skipped 2 shifts with no cycles.

      """
  })
}

test "a skipped start time begins at the jump, and a shift with no length has no row"
    with scenarios {
  log = """
    2027-03-27T14:00:00+01:00,basin,900
    2027-03-28T01:50:00+01:00,valve,open
    2027-03-28T03:05:00+02:00,valve,close
    2027-03-29T02:40:00+02:00,basin,950

    """
  expected = """
    start                      shift  span_s  open_s  makeup_l  blowdown_l  evaporation_l  makeup_us  basin_us  cycles
    2027-03-27T14:00:00+01:00      3   43200     600                 400.0                              900.00
    2027-03-28T03:00:00+02:00      2   39600     300                 200.0
    2027-03-28T14:00:00+02:00      3   43200       0                   0.0
    2027-03-29T02:00:00+02:00      1    1800       0                   0.0
    2027-03-29T02:30:00+02:00      2     600       0                   0.0                              950.00
    """
  with_tool(() => {
    result = run_on([log], "--by 02:00,02:30,14:00 --zone Europe/Berlin")
    expect_table_and_no_warning(result, expected)
  })
}

test "a repeated start time begins at its first showing" with scenarios {
  log = """
    2027-10-31T01:20:00+01:00,valve,open
    2027-10-31T01:40:00Z,valve,close
    2027-10-31T01:10:00Z,basin,1200
    2027-11-01T01:30:00Z,basin,900

    """
  expected = """
    start                      shift  span_s  open_s  makeup_l  blowdown_l  evaporation_l  makeup_us  basin_us  cycles
    2027-10-30T01:30:00+01:00      1     600     600                 400.0
    2027-10-31T01:30:00+01:00      1   90000    4200                2800.0                             1200.00
    2027-11-01T01:30:00Z           1       0       0                   0.0                              900.00
    """
  with_tool(() => {
    expect_table_and_no_warning(run_on([log], "--by 01:30 --zone Europe/London"), expected)
  })
}

fn on_the_hours() -> Text {
  List.filled_by(24, hour => "{hour.zero_pad(2)}:00").join(",")
}

test "--by takes 24 start times, and any from 00:00 to 23:59" with scenarios {
  with_tool(() => {
    expect run_command("{both} --by {on_the_hours()}").stderr
      == run_command(both).stderr.replace("hours", "shifts")
    expect run_command("{both} --by 23:59,00:00").stderr.starts_with("1 of 1 shift listed")
  })
}

test "any other --by is refused before any log is read" with scenarios {
  by = each(
    "",
    "hour",
    "Day",
    "day,06:00",
    "6:00",
    "+6:00",
    "06.00",
    "06:00:00",
    "24:00",
    "06:60",
    "06:00,",
    "06:00, 14:00",
    "06:00,14:00,06:00",
    "{on_the_hours()},00:30",
  )
  with_tool(() => {
    expect run_command("--flow 40 x --by '{by}'")
      == refusal(2, "--by: expected day, or 1 to 24 different start times, as in 06:00,14:00,22:00")
  })
}

test "a zone that's unknown, or has no --by, is refused before any log is read" with scenarios {
  with_tool(() => {
    name = each("Europe/Berln", "europe/berlin", "", "+01:00", "JST-9", "../UTC")
    expect run_command("--flow 40 x --by day --zone '{name}'") == refusal(
      2,
      "--zone: there's no zone called {name}. Use an IANA name, such as Europe/Berlin",
    )
    expect run_command("--flow 40 x --zone UTC") == refusal(2, "--zone needs --by")
  })
}

test "the last --by and the last --zone count" with scenarios {
  with_tool(() => {
    result = run_command("{both} --by week --zone Nowhere --zone Asia/Tokyo --by day")
    expect result.stdout.lines()[1].starts_with("2027-01-05T00:00:00+09:00 ")
    expect result == run_command("{both} --by day --zone Asia/Tokyo")
  })
}

test "--where and --sort take only the columns that are printed" with scenarios {
  names = "start, span_s, open_s, makeup_l, blowdown_l, evaporation_l, makeup_us, basin_us, cycles"
  with_tool(() => {
    name = each("hour", "shift")
    message = "there's no column called {name}. The columns are {names}"
    expect run_command("{both} --by day --where '{name} = 1'") == refusal(2, "--where: {message}")
    expect run_command("{both} --by day -w '{name} = null'") == refusal(2, "--where: {message}")
    expect run_command("{both} --by day --sort -{name}") == refusal(2, "--sort: {message}")
  })
}

test "a row's start compares only with times" with scenarios {
  with_tool(() => {
    (by, name) = each(("", "hour"), ("--by day", "start"))
    expect run_command("{both} {by} --where '{name} > 8'") == refusal(
      2,
      "--where: compare {name} with a time such as 2027-01-05T08:00:00Z, and the other columns with numbers",
    )
  })
}

test "warnings, messages and the span's limit stay in UTC" with scenarios {
  by = "--by day --zone Asia/Kolkata"
  with_tool(() => {
    expect run_on(["2027-01-05T08:00:00Z,valve,close\n"], by).stderr
      .contains("warning: at 2027-01-05T08:00:00.000Z, ")
    expect run_on(["2027-01-05T08:00:00Z,makeup,0.01\n2027-01-05T09:00:00Z,basin,9e16\n"], by)
      == refusal(1, "the figures for 2027-01-04T18:30:00Z are too large to work with")
    expect run_on(["2027-01-05T08:59:59Z,basin,900\n2049-10-29T16:00:00Z,makeup,\n"], by)
      == span_refusal("2027-01-05T08:59:59.000Z", "2049-10-29T16:00:00.000Z")
    expect run_on(["2027-01-05T08:00:00Z,basin,900\n2049-10-29T15:59:59Z,makeup,\n"], by).stderr
      .starts_with("8,334 of 8,334 days listed")
  })
}
