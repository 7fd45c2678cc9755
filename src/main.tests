// Whole runs: the table, searching and sorting it, and its summary. Each other subject has a
// main_….tests of its own.
import server/scenarios { run_command, start_command }
import ./commands { both, expect_table_and_no_warning, refusal, run_on, with_tool }

test "the logs are merged, and every hour is listed" with scenarios {
  with_tool(() => {
    result = run_command(each(both, "conductivity.csv valve.csv --flow 40.0"))
    expect result.exit_code == 0
    expect result.stdout == """
      hour                  open_s  makeup_l  blowdown_l  evaporation_l  makeup_us  basin_us  cycles
      2027-01-05T06:00:00Z     300     900.0       200.0          700.0     400.00   1800.00    4.50
      2027-01-05T07:00:00Z     720    1393.2       480.0          913.2     410.00   1190.00    2.90
      2027-01-05T08:00:00Z    1230    1802.0       820.0          982.0     405.00    890.00    2.19
      2027-01-05T09:00:00Z     660                 440.0                    402.00
      2027-01-05T10:00:00Z       0                   0.0
      2027-01-05T11:00:00Z       0                   0.0                    398.00   2610.00    6.55

      """
  })
}

test "a condition chooses the hours" with scenarios {
  with_tool(() => {
    expect run_command("{both} --where 'cycles < 3 and blowdown_l > 400'").stdout == """
      hour                  open_s  makeup_l  blowdown_l  evaporation_l  makeup_us  basin_us  cycles
      2027-01-05T07:00:00Z     720    1393.2       480.0          913.2     410.00   1190.00    2.90
      2027-01-05T08:00:00Z    1230    1802.0       820.0          982.0     405.00    890.00    2.19

      """
  })
}

test "the matching hours are sorted" with scenarios {
  with_tool(() => {
    expect run_command("{both} --where 'blowdown_l > 400' --sort -cycles").stdout == """
      hour                  open_s  makeup_l  blowdown_l  evaporation_l  makeup_us  basin_us  cycles
      2027-01-05T07:00:00Z     720    1393.2       480.0          913.2     410.00   1190.00    2.90
      2027-01-05T08:00:00Z    1230    1802.0       820.0          982.0     405.00    890.00    2.19
      2027-01-05T09:00:00Z     660                 440.0                    402.00

      """
    expect run_command("{both} -s -cycles").stdout.lines()[1].starts_with("2027-01-05T11")
  })
}

test "an empty figure leaves the match to the rest, and the order to the next key" with scenarios {
  expected = """
    hour                  open_s  makeup_l  blowdown_l  evaporation_l  makeup_us  basin_us  cycles
    2027-01-05T07:00:00Z     720    1393.2       480.0          913.2     410.00   1190.00    2.90
    2027-01-05T08:00:00Z    1230    1802.0       820.0          982.0     405.00    890.00    2.19
    2027-01-05T11:00:00Z       0                   0.0                    398.00   2610.00    6.55
    2027-01-05T10:00:00Z       0                   0.0
    """
  with_tool(() => {
    result = run_command("{both} -w 'not makeup_l < 1000 or open_s = 0' -s evaporation_l -s -hour")
    expect_table_and_no_warning(result, expected)
    expect result.stderr.starts_with("4 of 6 hours listed: makeup 3195.2 l, ")
  })
}

test "a second --where or --sort adds to the first" with scenarios {
  with_tool(() => {
    expect run_command("{both} -w 'cycles < 3' -w 'blowdown_l > 400'")
      == run_command("{both} -w 'cycles < 3 and blowdown_l > 400'")
    expect run_command("{both} -s open_s -s -hour") == run_command("{both} -s open_s,-hour")
  })
}

test "the listed hours are totalled, on standard error" with scenarios {
  with_tool(() => {
    expect run_command("{both} -w 'cycles < 3'").stderr == """
      2 of 6 hours listed: makeup 3195.2 l, blowdown 1300.0 l, evaporation 1895.2 l.
      The search skipped 2 hours with no cycles.

      """
    expect run_command(both).stderr == """
      6 of 6 hours listed: makeup 4095.2 l, blowdown 1940.0 l, evaporation 2595.2 l.
      Makeup and evaporation leave out 3 hours with no estimate.

      """

    nothing = run_command("{both} -w 'cycles > 9'")
    expect nothing.exit_code == 0
    expect nothing.stderr == "0 of 6 hours listed.\nThe search skipped 2 hours with no cycles.\n"
  })
}

test "a search of cycles says how many rows it skipped" with scenarios {
  expected = """
    hour                  open_s  makeup_l  blowdown_l  evaporation_l  makeup_us  basin_us  cycles
    2027-01-05T07:00:00Z     720    1393.2       480.0          913.2     410.00   1190.00    2.90
    2027-01-05T08:00:00Z    1230    1802.0       820.0          982.0     405.00    890.00    2.19
    """
  with_tool(() => {
    result = run_command("{both} --where 'cycles < 3 or blowdown_l > 400'")
    expect_table_and_no_warning(result, expected)
    expect result.stderr == """
      2 of 6 hours listed: makeup 3195.2 l, blowdown 1300.0 l, evaporation 1895.2 l.
      The search skipped 2 hours with no cycles.

      """

    // They're counted even if nothing is listed, and another condition would leave them out too.
    expect run_command("{both} -w 'hour > 2027-01-05' -w 'cycles > 1'").stderr
      == "0 of 6 hours listed.\nThe search skipped 2 hours with no cycles.\n"
    expect not run_command("{both} -w 'cycles != null'").stderr.contains("skipped")
    expect not run_command("{both} --by day -w 'cycles > 1'").stderr.contains("skipped")
  })
}

test "the skipped rows are counted like the rest of the summary" with scenarios {
  year = "2027-01-01T00:00:00Z,valve,close\n2027-12-31T23:00:00Z,basin,900\n"
  with_tool(() => {
    expect run_on([year], "-w 'cycles > 1'").stderr.lines()[1]
      == "The search skipped 8,760 hours with no cycles."
    expect run_command("{both} --by 09:00,11:00 -w 'cycles > 1'").stderr.lines().last()
      == "The search skipped 1 shift with no cycles."
  })
}

test "a mistake in the condition or the order is reported before any log is read" with scenarios {
  with_tool(() => {
    expect run_command("--flow 40 x -s 'cycles desc'")
      == refusal(2, "--sort: expected the end at byte 7")
    expect run_command("--flow 40 x -w 'cycles <'")
      == refusal(2, "--where: expected a name or a value at byte 8")
    expect run_command("--flow 40 x -w 'cycle < 3'") == refusal(
      2,
      "--where: there's no column called cycle. The columns are hour, open_s, makeup_l, blowdown_l, evaporation_l, makeup_us, basin_us, cycles",
    )
  })
}

test "the flow has to be a number above 0" with scenarios {
  with_tool(() => {
    result = run_command("valve.csv " + each("", "--flow 0", "--flow -1", "--flow fast"))
    expect result.exit_code == 2 and result.stdout == "" and result.stderr.contains("--flow")
  })
}

test "a reader that goes away ends the tool with 141" with scenarios {
  with_tool(() => {
    process = start_command(both)
    process.close_output()
    expect process.wait_for_exit(1m) == 141
  })
}
