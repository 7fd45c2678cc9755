// Whole runs: how logs are joined, and which are refused.
import server/scenarios { CommandResult, run_command }
import ./commands {
  both, expect_table_and_no_warning, expect_table_and_warnings, header, refusal, run_on,
  span_refusal, with_tool,
}
import ./model_warnings { warning }

test "a log with no events has no hours" with scenarios {
  with_tool(() => {
    expect run_command("--flow 40", input: header).stdout
      == "hour  open_s  makeup_l  blowdown_l  evaporation_l  makeup_us  basin_us  cycles\n"
  })
}

test "a spreadsheet's export is read from standard input" with scenarios {
  log = "\u{feff}Value,Note,Time,Source\r\n"
    + "405,,2027-01-05T08:00:00Z,Makeup\r\n"
    + " 890 ,\"by hand,\r\nafter dosing\",2027-01-05T10:00:00+02:00,basin\r\n"
    + "\r\n"
    + "OPEN,,2027-01-05T08:10:00Z,valve\r\n"
    + "closed,\"2\"\" pipe\",2027-01-05T08:20:30.5Z,valve\r\n"
  expected = """
    hour                  open_s  makeup_l  blowdown_l  evaporation_l  makeup_us  basin_us  cycles
    2027-01-05T08:00:00Z   630.5     861.5       392.0          469.5     405.00    890.00    2.19
    """
  with_tool(() => {
    expect run_command("--flow 37.3", input: log) == CommandResult {
      stdout: "{expected}\n",
      stderr: "1 of 1 hour listed: makeup 861.5 l, blowdown 392.0 l, evaporation 469.5 l.\n",
    }
  })
}

test "a pulse in a newest-first log leaves a closed valve closed" with scenarios {
  log = """
    2027-01-05T12:05:00Z,valve,close
    2027-01-05T12:00:00Z,valve,open
    2027-01-05T08:10:00Z,valve,close
    2027-01-05T08:10:00Z,valve,open

    """
  expected = """
    hour                  open_s  makeup_l  blowdown_l  evaporation_l  makeup_us  basin_us  cycles
    2027-01-05T08:00:00Z       0                   0.0
    2027-01-05T09:00:00Z       0                   0.0
    2027-01-05T10:00:00Z       0                   0.0
    2027-01-05T11:00:00Z       0                   0.0
    2027-01-05T12:00:00Z     300                 200.0
    """
  with_tool(() => expect_table_and_no_warning(run_on([log]), expected))
}

test "a pulse in a newest-first log leaves an open valve open" with scenarios {
  log = """
    2027-01-05T09:15:00Z,valve,close
    2027-01-05T08:55:00Z,valve,open
    2027-01-05T08:55:00Z,valve,close
    2027-01-05T08:50:00Z,valve,open

    """
  expected = """
    hour                  open_s  makeup_l  blowdown_l  evaporation_l  makeup_us  basin_us  cycles
    2027-01-05T08:00:00Z     600                 400.0
    2027-01-05T09:00:00Z     900                 600.0
    """
  with_tool(() => expect_table_and_no_warning(run_on([log]), expected))
}

test "the majority at a moment decides, whatever its logs and offsets" with scenarios {
  first = """
    2027-01-05T08:10:00Z,valve,open
    2027-01-05T08:10:00Z,valve,open
    2027-01-05T08:20:00Z,valve,close
    2027-01-05T08:20:00Z,valve,close

    """
  second = """
    2027-01-05T10:10:00+02:00,valve,close
    2027-01-05T08:20:00Z,valve,open
    2027-01-05T08:50:00Z,basin,900

    """
  expected = """
    hour                  open_s  makeup_l  blowdown_l  evaporation_l  makeup_us  basin_us  cycles
    2027-01-05T08:00:00Z     600                 400.0                              900.00
    """
  with_tool(() => expect_table_and_no_warning(run_on([first, second]), expected))
}

test "lines that two logs both hold count once" with scenarios {
  overlap = """
    2027-01-05T08:10:00Z,valve,open
    2027-01-05T08:20:00Z,valve,close
    2027-01-05T08:30:00Z,basin,1600

    """
  first = "2027-01-05T08:00:00Z,makeup,400\n2027-01-05T08:00:00Z,basin,1000\n{overlap}"
  second = "{overlap}2027-01-05T08:45:00Z,basin,1000\n"
  expected = """
    hour                  open_s  makeup_l  blowdown_l  evaporation_l  makeup_us  basin_us  cycles
    2027-01-05T08:00:00Z     600    1200.0       400.0          800.0     400.00   1200.00    3.00
    """
  with_tool(() => expect_table_and_no_warning(run_on([first, second]), expected))
}

test "a copy that ends partway through a moment can change the open time" with scenarios {
  part = "2027-01-05T08:00:00Z,valve,open\n2027-01-05T08:10:00Z,valve,close\n"
  whole = "{part}2027-01-05T08:10:00Z,valve,open\n2027-01-05T08:20:00Z,valve,close\n"
  expected = """
    hour                  open_s  makeup_l  blowdown_l  evaporation_l  makeup_us  basin_us  cycles
    2027-01-05T08:00:00Z     600                 400.0
    """
  with_tool(() => {
    warned = warning(:never_opened, "2027-01-05T08:20:00.000Z")
    expect_table_and_warnings(run_on([whole, part]), expected, [warned])
  })
}

// The last line has no line ending, and is trusted.
test "samples are one just when their probe, moment and rounded reading agree" with scenarios {
  log = """
    2027-01-05T08:00:00Z,basin,1000
    2027-01-05T08:00:00Z,basin,1600
    2027-01-05T10:00:00+02:00,basin,1000.004
    2027-01-05T08:00:00Z,makeup,1000
    2027-01-05T08:30:00Z,makeup,200
    2027-01-05T08:30:00Z,basin,1600
    """
  expected = """
    hour                  open_s  makeup_l  blowdown_l  evaporation_l  makeup_us  basin_us  cycles
    2027-01-05T08:00:00Z       0                   0.0                    600.00   1400.00    2.33
    """
  with_tool(() => {
    expect_table_and_warnings(run_on([log]), expected, [
      warning(:missing, "2027-01-05T08:00:00.000Z"),
    ])
  })
}

test "logs that span 200,001 hours between them are refused" with scenarios {
  logs = ["2027-01-05T08:59:59Z,basin,900\n", "2049-10-29T16:00:00Z,makeup,\n"]
  with_tool(() => {
    expect run_on(logs, "--where 'not (basin_us = null)'")
      == span_refusal("2027-01-05T08:59:59.000Z", "2049-10-29T16:00:00.000Z")
  })
}

test "a log that spans exactly 200,000 hours is accepted" with scenarios {
  log = "2027-01-05T08:00:00Z,basin,900\n2049-10-29T15:59:59Z,basin,1200\n"
  expected = """
    hour                  open_s  makeup_l  blowdown_l  evaporation_l  makeup_us  basin_us  cycles
    2027-01-05T08:00:00Z       0                   0.0                              900.00
    2049-10-29T15:00:00Z       0                   0.0                             1200.00
    """
  with_tool(() => {
    result = run_on([log], "--where 'not (basin_us = null)'")
    expect_table_and_warnings(result, expected, [warning(:missing, "2027-01-05T08:00:00.000Z")])
    expect result.stderr.starts_with("2 of 200,000 hours listed")
  })
}

test "a mistyped year is refused, whatever the condition" with scenarios {
  log = "2027-01-05T08:00:00Z,makeup,400\n0027-01-05T08:05:00Z,basin,1200\n"
  with_tool(() => {
    expect run_on([log], "--where 'cycles > 1'")
      == span_refusal("0027-01-05T08:05:00.000Z", "2027-01-05T08:00:00.000Z")
  })
}

test "the span's refusal gives its times in UTC, to the microsecond" with scenarios {
  log = "9999-01-01T01:00:00.000001+02:00,valve,open\n0001-01-01T00:00:00.5Z,valve,close\n"
  with_tool(() => {
    expect run_on([log]) == span_refusal("0001-01-01T00:00:00.500Z", "9998-12-31T23:00:00.000001Z")
  })
}

test "a bad line is reported before the span" with scenarios {
  log = "2027-01-05T08:00:00Z,makeup,400\n0027-01-05T08:05:00Z,basin,1200\n"
  with_tool(() => {
    expect run_on([log, "2027-01-05T08:00:00Z,valve,ajar\n"])
      == refusal(1, "1.csv, line 2: expected the valve's value to be open or close")

    moves = "2027-01-05T08:10:00Z,valve,open\n2027-01-05T08:20:00,valve,close\n"
    expect run_on([log, moves])
      == refusal(1, "1.csv, line 3: expected a time with its offset, such as 2027-01-05T08:30:00Z")
  })
}

test "a log that can't be used is reported, and no table is printed" with scenarios {
  with_tool(() => {
    expect run_command("{both} x") == refusal(2, `"x": no such file or folder`)
    expect run_command("{both} bad.csv")
      == refusal(1, "bad.csv, line 1: expected a header with the columns time, source and value")
    expect run_command("--flow 40", input: "{header}2027-01-05T08:00:00Z,valve,ajar\n")
      == refusal(1, "standard input, line 2: expected the valve's value to be open or close")

    huge = "{header}2027-01-05T08:00:00Z,makeup,0.01\n2027-01-05T08:00:00Z,basin,9e16\n"
    expect run_command("--flow 40", input: huge)
      == refusal(1, "the figures for 2027-01-05T08:00:00Z are too large to work with")
  })
}
