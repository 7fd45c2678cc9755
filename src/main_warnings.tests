// Whole runs: the warnings.
import server/scenarios { run_command, start_command }
import ./commands { expect_table_and_warnings, header, run_on, warnings_in, with_tool }
import ./model_warnings { warning }

test "each kind of gap in the valve's log gets one warning" with scenarios {
  var log = copy header
  for hour, position in ["close", "open", "open", "open"] {
    log.add("2027-01-05T0{hour}:00:00Z,valve,{position}\n")
  }

  with_tool(() => {
    result = run_command("--flow 40", input: log)
    expect result.exit_code == 0
    expect result.stderr.lines().filter(line => line.starts_with("blowdown: warning: ")) == [
      warning(:opened_twice, "2027-01-05T02:00:00.000Z", others: 1),
      warning(:never_opened, "2027-01-05T00:00:00.000Z"),
      warning(:never_closed, "2027-01-05T01:00:00.000Z"),
    ]
  })
}

test "the valve's time is counted as its warnings say" with scenarios {
  log = """
    2027-01-05T07:10:00Z,valve,close
    2027-01-05T07:30:00Z,valve,open
    2027-01-05T07:50:00Z,valve,open
    2027-01-05T08:05:00Z,valve,close
    2027-01-05T08:40:00Z,valve,open
    2027-01-05T09:15:00Z,basin,

    """
  expected = """
    hour                  open_s  makeup_l  blowdown_l  evaporation_l  makeup_us  basin_us  cycles
    2027-01-05T07:00:00Z    1800                1200.0
    2027-01-05T08:00:00Z    1500                1000.0
    2027-01-05T09:00:00Z     900                 600.0
    """
  warnings = [
    warning(:opened_twice, "2027-01-05T07:50:00.000Z"),
    warning(:never_opened, "2027-01-05T07:10:00.000Z"),
    warning(:never_closed, "2027-01-05T08:40:00.000Z"),
  ]
  with_tool(() => expect_table_and_warnings(run_on([log]), expected, warnings))
}

test "logs with no valve event are warned of, however short" with scenarios {
  log = """
    2027-01-05T08:00:00Z,makeup,400
    2027-01-05T08:00:00Z,basin,1200
    2027-01-05T09:00:00Z,makeup,400
    2027-01-05T09:00:00Z,basin,1000

    """
  expected = """
    hour                  open_s  makeup_l  blowdown_l  evaporation_l  makeup_us  basin_us  cycles
    2027-01-05T08:00:00Z       0                   0.0                    400.00   1200.00    3.00
    2027-01-05T09:00:00Z       0                   0.0                    400.00   1000.00    2.50
    """
  with_tool(() => {
    expect_table_and_warnings(run_on([log]), expected, [
      warning(:missing, "2027-01-05T08:00:00.000Z"),
    ])
    expect warnings_in(run_command("--flow 40 conductivity.csv"))
      == [warning(:missing, "2027-01-05T06:00:00.000Z")]
    expect warnings_in(run_on(["2027-01-05T08:30:00Z,basin,\n"]))
      == [warning(:missing, "2027-01-05T08:30:00.000Z")]
  })
}

test "a valve that's closed for more than 24 hours is warned of" with scenarios {
  moves = "2027-01-05T08:00:00Z,valve,open\n2027-01-05T08:10:00Z,valve,close\n"
  probes = """
    2027-01-05T12:00:00Z,makeup,400
    2027-01-05T12:00:00Z,basin,1200
    2027-01-06T08:10:01Z,makeup,400
    2027-01-06T08:10:01Z,basin,1600

    """
  expected = """
    start                 span_s  open_s  makeup_l  blowdown_l  evaporation_l  makeup_us  basin_us  cycles
    2027-01-05T00:00:00Z   57600     600    1200.0       400.0          800.0     400.00   1200.00    3.00
    2027-01-06T00:00:00Z   29401       0                   0.0                    400.00   1600.00    4.00
    """
  with_tool(() => {
    result = run_on([moves, probes], "--by day")
    expect_table_and_warnings(result, expected, [warning(:missing, "2027-01-05T08:10:00.000Z")])
    expect warnings_in(run_on([moves, probes.replace(":10:01Z", ":10:00Z")])).is_empty()
  })
}

test "a dry probe is warned of, even if its row isn't listed" with scenarios {
  log = """
    2027-01-05T08:00:00Z,makeup,0.3
    2027-01-05T08:00:00Z,basin,1200
    2027-01-05T08:00:00Z,valve,open
    2027-01-05T08:10:00Z,valve,close
    2027-01-05T09:00:00Z,makeup,400
    2027-01-05T09:00:00Z,basin,1200
    2027-01-05T09:00:00Z,valve,open
    2027-01-05T09:10:00Z,valve,close

    """
  expected = """
    hour                  open_s  makeup_l  blowdown_l  evaporation_l  makeup_us  basin_us  cycles
    2027-01-05T09:00:00Z     600    1200.0       400.0          800.0     400.00   1200.00    3.00
    """
  with_tool(() => {
    result = run_on([log], "--where 'cycles < 4'")
    expect_table_and_warnings(result, expected, [warning(:unlikely, "2027-01-05T08:00:00.000Z")])
  })
}

test "a weak basin is warned of, but a probe that reads 0 isn't" with scenarios {
  log = """
    2027-01-05T08:00:00Z,makeup,400
    2027-01-05T08:30:00Z,makeup,0
    2027-01-05T08:30:00Z,basin,360
    2027-01-05T08:40:00Z,valve,open
    2027-01-05T08:45:00Z,valve,close
    2027-01-05T09:00:00Z,makeup,0.004
    2027-01-05T09:00:00Z,basin,1200

    """
  expected = """
    hour                  open_s  makeup_l  blowdown_l  evaporation_l  makeup_us  basin_us  cycles
    2027-01-05T08:00:00Z     300     200.0       200.0            0.0     400.00    360.00    0.90
    2027-01-05T09:00:00Z       0                   0.0                             1200.00
    """
  with_tool(() => {
    warned = warning(:unlikely, "2027-01-05T08:00:00.000Z")
    expect_table_and_warnings(run_on([log]), expected, [warned])
  })
}

test "cycles are unlikely by their printed figure, at their row's start in UTC" with scenarios {
  var log = "2027-01-05T00:30:00Z,valve,open\n2027-01-05T00:40:00Z,valve,close\n"

  // These print as 1.00, 20.00, 0.99 and 20.01.
  for hour, basin in ["400", "8003.99", "399.99", "8004"] {
    log.add("2027-01-05T0{hour}:30:00Z,makeup,400\n2027-01-05T0{hour}:30:00Z,basin,{basin}\n")
  }

  with_tool(() => {
    expect warnings_in(run_on([log], "--sort -hour"))
      == [warning(:unlikely, "2027-01-05T02:00:00.000Z", others: 1)]
    expect warnings_in(run_on([log], "--by 04:15,12:00 --zone Europe/Berlin"))
      == [warning(:unlikely, "2027-01-05T03:15:00.000Z")]
    expect warnings_in(run_on([log], "--by day")).is_empty()
  })
}

test "an open in the wrong year is warned of, and changes no figure" with scenarios {
  log = "2026-01-05T08:00:00Z,valve,open\n2027-01-05T08:10:00Z,valve,close\n"
  with_tool(() => {
    result = run_on([log])
    expect result.exit_code == 0
    expect result.stderr.contains("blowdown 21024400.0 l")
    expect warnings_in(result) == [warning(:stuck, "2026-01-05T08:00:00.000Z")]
  })
}

test "a valve is stuck once it's open for more than 24 hours without a break" with scenarios {
  log = """
    2027-01-05T08:00:00Z,valve,open
    2027-01-05T20:00:00Z,valve,close
    2027-01-05T20:00:00Z,valve,open
    2027-01-06T08:00:01Z,valve,close

    """
  expected = """
    start                 span_s  open_s  makeup_m3  blowdown_m3  evaporation_m3  makeup_us  basin_us  cycles
    2027-01-05T00:00:00Z   57600   57600                  38.400
    2027-01-06T00:00:00Z   28801   28801                  19.201
    """
  with_tool(() => {
    result = run_on([log], "--by day --units m3")
    expect_table_and_warnings(result, expected, [warning(:stuck, "2027-01-05T08:00:00.000Z")])
    expect warnings_in(run_on([log.replace("08:00:01Z", "08:00:00Z")])).is_empty()
    expect warnings_in(run_on([log.replace("20:00:00Z,valve,close", "19:59:59Z,valve,close")]))
      .is_empty()
  })
}

test "a stuck valve is warned of, even if the reader goes away" with scenarios {
  with_tool(() => {
    log = "{header}2027-01-05T08:00:00Z,valve,open\n2027-03-05T08:00:00Z,basin,900\n"
    scenarios.write_file("stuck.csv", log)
    process = start_command("--flow 40 stuck.csv --sort -blowdown_l")
    process.close_output()
    expect process.wait_for_exit(1m) == 141
    expect process.stderr() == """
      {warning(:never_closed, "2027-01-05T08:00:00.000Z")}
      {warning(:stuck, "2027-01-05T08:00:00.000Z")}

      """
  })
}
