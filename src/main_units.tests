// Whole runs: litres and cubic metres, with --units.
import server/scenarios
import ./commands { expect_table_and_no_warning, refusal, run_on, with_tool }

const morning_log = """
  2027-01-05T07:00:00Z,makeup,410
  2027-01-05T07:00:00Z,basin,1190
  2027-01-05T07:10:00Z,valve,open
  2027-01-05T07:22:00Z,valve,close
  2027-01-05T08:00:00Z,makeup,405
  2027-01-05T08:00:00Z,basin,890
  2027-01-05T08:10:00Z,valve,open
  2027-01-05T08:30:30Z,valve,close
  2027-01-05T10:05:00Z,valve,open
  2027-01-05T10:08:00Z,valve,close
  2027-01-05T11:00:00Z,makeup,400
  2027-01-05T11:00:00Z,basin,1500

  """

test "--units m3 shows the volumes and their totals in cubic metres" with scenarios {
  expected = """
    hour                  open_s  makeup_m3  blowdown_m3  evaporation_m3  makeup_us  basin_us  cycles
    2027-01-05T07:00:00Z     720      1.393        0.480           0.913     410.00   1190.00    2.90
    2027-01-05T08:00:00Z    1230      1.802        0.820           0.982     405.00    890.00    2.19
    2027-01-05T09:00:00Z       0                   0.000
    2027-01-05T10:00:00Z     180                   0.120
    2027-01-05T11:00:00Z       0                   0.000                     400.00   1500.00    3.75
    """
  with_tool(() => {
    result = run_on([morning_log], each("", "--units l ", "--units gal ") + "--units m3")
    expect_table_and_no_warning(result, expected)
    expect result.stderr == """
      5 of 5 hours listed: makeup 3.195 m3, blowdown 1.420 m3, evaporation 1.895 m3.
      Makeup and evaporation leave out 3 hours with no estimate.

      """
  })
}

test "--units l is the default, and the last --units counts" with scenarios {
  expected = """
    hour                  open_s  makeup_l  blowdown_l  evaporation_l  makeup_us  basin_us  cycles
    2027-01-05T07:00:00Z     720    1393.2       480.0          913.2     410.00   1190.00    2.90
    2027-01-05T08:00:00Z    1230    1802.0       820.0          982.0     405.00    890.00    2.19
    2027-01-05T09:00:00Z       0                   0.0
    2027-01-05T10:00:00Z     180                 120.0
    2027-01-05T11:00:00Z       0                   0.0                    400.00   1500.00    3.75
    """
  with_tool(() => {
    result = run_on([morning_log], "--units m3 --units l")
    expect_table_and_no_warning(result, expected)
    expect result.stderr.contains("makeup 3195.2 l")
    expect result == run_on([morning_log])
  })
}

test "any other unit is refused" with scenarios {
  with_tool(() => {
    result = run_on([morning_log], "--units '{each("gal", "", "L", "M3", "m", "m³", "l,m3")}'")
    expect result.exit_code == 2 and result.stdout == "" and result.stderr.contains("--units")
  })
}

test "--where and --sort refuse the other unit's columns" with scenarios {
  (unit, other) = each(("m3", "l"), ("l", "m3"))
  name = "{each("makeup", "blowdown", "evaporation")}_{other}"
  message = "there's no column called {name}. The columns are hour, open_s, "
    + "makeup_{unit}, blowdown_{unit}, evaporation_{unit}, makeup_us, basin_us, cycles"
  with_tool(() => {
    for (option, text) in [
      ("--where", "{name} > 400"),
      ("--where", "{name} = null"),
      ("--sort", name),
    ] {
      expect run_on([morning_log], "--units {unit} {option} '{text}'")
        == refusal(2, "{option}: {message}")
    }
  })
}

test "evaporation in cubic metres is the difference of the printed figures" with scenarios {
  log = """
    2027-01-05T07:00:00Z,makeup,400
    2027-01-05T07:00:00Z,basin,1403
    2027-01-05T07:10:00Z,valve,open
    2027-01-05T07:28:13Z,valve,close
    2027-01-05T08:00:00Z,makeup,400
    2027-01-05T08:00:00Z,basin,1250
    2027-01-05T08:10:00Z,valve,open
    2027-01-05T08:18:12.800Z,valve,close

    """
  expected = """
    hour                  open_s  makeup_m3  blowdown_m3  evaporation_m3  makeup_us  basin_us  cycles
    2027-01-05T07:00:00Z    1093      1.917        0.547           1.370     400.00   1403.00    3.50
    2027-01-05T08:00:00Z   492.8      0.770        0.246           0.524     400.00   1250.00    3.12
    """
  with_tool(() => {
    result = run_on([log], "--flow 30 --units m3")
    expect_table_and_no_warning(result, expected)
    expect result.stderr
      == "2 of 2 hours listed: makeup 2.687 m3, blowdown 0.793 m3, evaporation 1.894 m3.\n"
  })
}

test "shifts can be searched and sorted in cubic metres" with scenarios {
  log = """
    2027-01-05T06:00:00+01:00,makeup,410
    2027-01-05T07:00:00+01:00,basin,1190
    2027-01-05T08:00:00+01:00,valve,open
    2027-01-05T09:00:00+01:00,valve,close
    2027-01-05T17:30:00+01:00,valve,open
    2027-01-05T20:00:00+01:00,valve,close
    2027-01-05T21:00:00+01:00,makeup,405
    2027-01-05T21:00:00+01:00,basin,1420
    2027-01-06T07:00:00+01:00,valve,open
    2027-01-06T07:40:00+01:00,valve,close
    2027-01-06T08:00:00+01:00,makeup,400
    2027-01-06T08:00:00+01:00,basin,1250

    """
  expected = """
    start                      shift  span_s  open_s  makeup_m3  blowdown_m3  evaporation_m3  makeup_us  basin_us  cycles
    2027-01-05T18:00:00+01:00      2   43200    7200     15.694        4.476          11.218     405.00   1420.00    3.50
    2027-01-05T06:00:00+01:00      1   43200    5400      9.744        3.357           6.387     410.00   1190.00    2.90
    """
  with_tool(() => {
    result = run_on(
      [log],
      "--flow 37.3 --units m3 --by 06:00,18:00 --zone Europe/Berlin "
        + "--where 'blowdown_m3 > 2 and cycles < 4' --sort -makeup_m3",
    )
    expect_table_and_no_warning(result, expected)
    expect result.stderr
      == "2 of 3 shifts listed: makeup 25.438 m3, blowdown 7.833 m3, evaporation 17.605 m3.\n"
  })
}

test "rows that print the same cubic metres match alike, and tie" with scenarios {
  log = """
    2027-01-05T07:00:00Z,valve,open
    2027-01-05T07:06:10Z,valve,close
    2027-01-05T08:00:00Z,valve,open
    2027-01-05T08:06:11Z,valve,close
    2027-01-05T09:00:00Z,valve,open
    2027-01-05T09:06:12Z,valve,close

    """
  expected = """
    hour                  open_s  makeup_m3  blowdown_m3  evaporation_m3  makeup_us  basin_us  cycles
    2027-01-05T07:00:00Z     370                   0.247
    2027-01-05T08:00:00Z     371                   0.247
    """
  with_tool(() => {
    result = run_on([log], "--units m3 --where 'blowdown_m3 = 0.247' --sort -blowdown_m3")
    expect_table_and_no_warning(result, expected)
    expect result.stderr == """
      2 of 3 hours listed: blowdown 0.494 m3.
      Makeup and evaporation leave out 2 hours with no estimate.

      """
  })
}

test "a day whose blowdown comes to 0.000 has no estimate" with scenarios {
  log = """
    2027-01-05T07:00:00Z,makeup,400
    2027-01-05T07:00:00Z,basin,1800
    2027-01-05T23:59:59Z,valve,open
    2027-01-06T01:00:00Z,valve,close
    2027-01-06T07:00:00Z,makeup,400
    2027-01-06T07:00:00Z,basin,1800

    """
  expected = """
    start                 span_s  open_s  makeup_m3  blowdown_m3  evaporation_m3  makeup_us  basin_us  cycles
    2027-01-05T00:00:00Z   61200       1                   0.000                     400.00   1800.00    4.50
    2027-01-06T00:00:00Z   25200    3600      6.480        1.440           5.040     400.00   1800.00    4.50
    """
  with_tool(() => {
    result = run_on([log], "--flow 24 --units m3 --by day")
    expect_table_and_no_warning(result, expected)
    expect result.stderr == """
      2 of 2 days listed: makeup 6.480 m3, blowdown 1.440 m3, evaporation 5.040 m3.
      Makeup and evaporation leave out 1 day with no estimate.

      """
  })
}

test "cycles stay within the ratio of the printed cubic metres" with scenarios {
  log = """
    2027-01-05T07:00:00Z,makeup,400
    2027-01-05T07:00:00Z,basin,1200
    2027-01-05T07:10:00Z,valve,open
    2027-01-05T07:18:13Z,valve,close

    """

  // The nearest to 739.5 litres is 0.740, but 0.740 / 0.247 is less than 3.
  expected = """
    hour                  open_s  makeup_m3  blowdown_m3  evaporation_m3  makeup_us  basin_us  cycles
    2027-01-05T07:00:00Z     493      0.741        0.247           0.494     400.00   1200.00    3.00
    """
  with_tool(() => {
    result = run_on([log], "--flow 30 --units m3 --where 'makeup_m3 = 0.741'")
    expect_table_and_no_warning(result, expected)
    expect result.stderr
      == "1 of 1 hour listed: makeup 0.741 m3, blowdown 0.247 m3, evaporation 0.494 m3.\n"
  })
}

test "a raised makeup counts in the totals" with scenarios {
  log = """
    2027-01-05T07:00:00Z,makeup,400
    2027-01-05T07:00:00Z,basin,1200
    2027-01-05T07:10:00Z,valve,open
    2027-01-05T07:18:13Z,valve,close
    2027-01-05T08:00:00Z,makeup,400
    2027-01-05T08:00:00Z,basin,1200
    2027-01-05T08:10:00Z,valve,open
    2027-01-05T08:20:00Z,valve,close

    """
  expected = """
    hour                  open_s  makeup_m3  blowdown_m3  evaporation_m3  makeup_us  basin_us  cycles
    2027-01-05T07:00:00Z     493      0.741        0.247           0.494     400.00   1200.00    3.00
    2027-01-05T08:00:00Z     600      0.900        0.300           0.600     400.00   1200.00    3.00
    """
  with_tool(() => {
    result = run_on([log], "--flow 30 --units m3")
    expect_table_and_no_warning(result, expected)
    expect result.stderr
      == "2 of 2 hours listed: makeup 1.641 m3, blowdown 0.547 m3, evaporation 1.094 m3.\n"
  })
}
