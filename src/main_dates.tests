// Whole runs: dates in a condition.
import server/scenarios { run_command }
import ./commands {
  both, date_in, expect_table_and_no_warning, expect_table_and_warnings, run_on, where_options,
  with_tool,
}
import ./model_warnings { warning }

test "a date has all of its hours" with scenarios {
  with_tool(() => {
    expect run_command("{both} -w 'hour >= 2027-01-05 and hour <= 2027-01-05'") == run_command(both)
    expect run_command("{both} -w 'hour > 2027-01-05'").stderr == "0 of 6 hours listed.\n"
  })
}

const month_end_log = """
  2027-01-31T22:10:00Z,valve,open
  2027-01-31T22:15:00Z,valve,close
  2027-01-31T23:50:00Z,valve,open
  2027-02-01T00:20:00Z,valve,close
  2027-02-01T02:00:00Z,valve,open
  2027-02-01T02:03:00Z,valve,close

  """

test "a month's total includes its last day" with scenarios {
  expected = """
    hour                  open_s  makeup_l  blowdown_l  evaporation_l  makeup_us  basin_us  cycles
    2027-01-31T22:00:00Z     300                 200.0
    2027-01-31T23:00:00Z     600                 400.0
    """
  with_tool(() => {
    result = run_on([month_end_log], "--where 'hour >= 2027-01-01 and hour <= 2027-01-31'")
    expect_table_and_no_warning(result, expected)
    expect result.stderr.starts_with("2 of 5 hours listed: blowdown 600.0 l.\n")
  })
}

test "a date can be on either side, or among times" with scenarios {
  expected = """
    hour                  open_s  makeup_l  blowdown_l  evaporation_l  makeup_us  basin_us  cycles
    2027-02-01T00:00:00Z    1200                 800.0
    2027-02-01T02:00:00Z     180                 120.0
    """
  wheres = where_options([
    "2027-01-31 < hour and hour <= 9999-12-31",
    "hour in (2027-02-01, 2027-01-31T23:00:00Z) and hour != 2027-02-01T01:00:00Z",
  ])
  with_tool(() => expect_table_and_no_warning(run_on([month_end_log], wheres), expected))
}

test "a date in a condition is that day on the plant's clock" with scenarios {
  a = """
    2027-01-05T18:20:00Z,valve,open
    2027-01-05T18:29:59Z,basin,3000
    2027-01-05T18:30:00Z,basin,1000
    2027-01-05T18:45:00Z,valve,close

    """
  b = """
    2027-01-06T00:00:00+05:30,basin,1000
    2027-01-06T08:00:00+05:30,makeup,420
    2027-01-06T16:00:00+05:30,basin,1600
    2027-01-07T08:00:00+05:30,makeup,430

    """
  expected = """
    start                      span_s  open_s  makeup_l  blowdown_l  evaporation_l  makeup_us  basin_us  cycles
    2027-01-06T00:00:00+05:30   86400     900    1857.2       600.0         1257.2     420.00   1300.00    3.09
    """
  wanted = each(
    "start = 2027-01-06",
    "2027-01-06 = start",
    "start in (2027-01-01, 2027-01-06)",
    "start not in (2027-01-05, 2027-01-07)",
    "start >= 2027-01-06 and not start >= 2027-01-07",
    "start = 2027-01-06T00:00:00+05:30",
    "start = 2027-01-05T18:30:00Z",
    "span_s = 86400 and 2027-01-06 in (2027-01-05T18:30:00Z)",
  )
  with_tool(() => {
    result = run_on([a, b], "--by day --zone Asia/Kolkata --where '{wanted}'")
    expect_table_and_warnings(result, expected, [warning(:missing, "2027-01-05T18:45:00.000Z")])
  })
}

test "a date beside a typed time is when its day begins" with scenarios {
  log = """
    2027-01-05T23:50:00+05:30,valve,open
    2027-01-06T00:20:00+05:30,valve,close
    2027-01-06T23:55:00+05:30,valve,open
    2027-01-07T00:05:00+05:30,valve,close

    """
  expected = """
    start                      span_s  open_s  makeup_l  blowdown_l  evaporation_l  makeup_us  basin_us  cycles
    2027-01-06T00:00:00+05:30   86400    1500                1000.0
    """
  wanted = "start not in (2027-01-05, 2027-01-06T18:30:00Z) and 2027-01-06 = 2027-01-05T18:30:00Z"
  with_tool(() => {
    result = run_on([log], "--by day --zone Asia/Kolkata --where '{wanted}'")
    expect_table_and_no_warning(result, expected)
    expect result.stderr.starts_with("1 of 3 days listed: blowdown 1000.0 l.\n")
  })
}

test "a day whose midnight is skipped is found by its date" with scenarios {
  log = "2017-10-14T12:00:00Z,basin,900\n2017-10-16T12:00:00Z,basin,900\n"
  with_tool(() => {
    result = run_on([log], "--by day --zone America/Sao_Paulo --where 'start = 2017-10-15'")
    expect result.stdout.lines()[1..].map(line => line.words().list())
      == [["2017-10-15T01:00:00-02:00", "82800", "0", "0.0"]]
  })
}

test "a date that the clocks skip has no row" with scenarios {
  log = "2011-12-30T09:00:00Z,basin,900\n2011-12-30T11:00:00Z,basin,900\n"
  (sign, expected) = each(("<", "2011-12-29"), ("=", ""), (">", "2011-12-31"))
  with_tool(() => {
    result = run_on([log], "--by day --zone Pacific/Apia --where 'start {sign} 2011-12-30'")
    expect result.stdout.lines()[1..].map(line => date_in(line)).join(" ") == expected
  })
}

test "a row that begins outside the years 0 to 9999 is before or after every date" with scenarios {
  (at, by, beyond) = each(
    ("0000-01-01T00:00:00Z", "--by 06:00", "<"),
    ("9999-12-31T23:59:59Z", "--by 06:00 --zone Asia/Tokyo", ">"),
  )
  with_tool(() => {
    for sign in ["<", "=", ">"] {
      result = run_on(["{at},basin,900\n"], "{by} --where 'start {sign} {date_in(at)}'")
      expect result.stderr.starts_with("{Int(sign == beyond)} of 1 shift listed")
    }
  })
}

test "a date has every shift that begins on it" with scenarios {
  log = """
    2027-03-27T23:00:00+01:00,valve,open
    2027-03-27T23:05:00+01:00,valve,close
    2027-03-28T13:50:00+02:00,valve,open
    2027-03-28T14:20:00+02:00,valve,close
    2027-03-29T05:45:00+02:00,valve,open
    2027-03-29T06:30:00+02:00,valve,close

    """
  expected = """
    start                      shift  span_s  open_s  makeup_l  blowdown_l  evaporation_l  makeup_us  basin_us  cycles
    2027-03-28T06:00:00+02:00      1   28800     600                 400.0
    2027-03-28T14:00:00+02:00      2   28800    1200                 800.0
    2027-03-28T22:00:00+02:00      3   28800     900                 600.0
    """
  with_tool(() => {
    result = run_on([log], "--by 06:00,14:00,22:00 --zone Europe/Berlin -w 'start = 2027-03-28'")
    expect_table_and_no_warning(result, expected)
  })
}
