// These tests run the real main on a simulated machine.
import random
import server/scenarios { CommandResult, run_command, start_command }
import ./commands {
  both, date_in, expect_table_and_no_warning, header, missing, refusal, run_on, stuck, warnings_in,
  where_options, with_tool,
}
import ./model { Site }
import ./model_conditions { Sign, Term }
import ./model_shifts { Plan }
import ./model_stretches { Steps }

test "the logs are merged, and every hour is listed" with scenarios {
  with_tool(() => {
    result = run_command(each(both, "conductivity.csv valve.csv --flow 40.0"))
    expect result.exit_code == 0
    expect result.stdout == """
      hour                  open_s  makeup_l  blowdown_l  evaporation_l  makeup_us  basin_us  cycles
      2027-01-05T06:00:00Z     300     900.0       200.0          700.0     400.00   1800.00    4.50
      2027-01-05T07:00:00Z     720    1393.2       480.0          913.2     410.00   1190.00    2.90
      2027-01-05T08:00:00Z    1230    1802.0       820.0          982.0     405.00    890.00    2.19
      2027-01-05T09:00:00Z     660                 440.0                    402.00
      2027-01-05T10:00:00Z       0                   0.0
      2027-01-05T11:00:00Z       0                   0.0                    398.00   2610.00    6.55

      """
  })
}

test "a condition chooses the hours" with scenarios {
  with_tool(() => {
    expect run_command("{both} --where 'cycles < 3 and blowdown_l > 400'").stdout == """
      hour                  open_s  makeup_l  blowdown_l  evaporation_l  makeup_us  basin_us  cycles
      2027-01-05T07:00:00Z     720    1393.2       480.0          913.2     410.00   1190.00    2.90
      2027-01-05T08:00:00Z    1230    1802.0       820.0          982.0     405.00    890.00    2.19

      """
  })
}

test "the matching hours are sorted" with scenarios {
  with_tool(() => {
    expect run_command("{both} --where 'blowdown_l > 400' --sort -cycles").stdout == """
      hour                  open_s  makeup_l  blowdown_l  evaporation_l  makeup_us  basin_us  cycles
      2027-01-05T07:00:00Z     720    1393.2       480.0          913.2     410.00   1190.00    2.90
      2027-01-05T08:00:00Z    1230    1802.0       820.0          982.0     405.00    890.00    2.19
      2027-01-05T09:00:00Z     660                 440.0                    402.00

      """
    expect run_command("{both} -s -cycles").stdout.lines()[1].starts_with("2027-01-05T11")
  })
}

test "a second --where or --sort adds to the first" with scenarios {
  with_tool(() => {
    expect run_command("{both} -w 'cycles < 3' -w 'blowdown_l > 400'")
      == run_command("{both} -w 'cycles < 3 and blowdown_l > 400'")
    expect run_command("{both} -s open_s -s -hour") == run_command("{both} -s open_s,-hour")
  })
}

test "the listed hours are totalled, on standard error" with scenarios {
  with_tool(() => {
    expect run_command("{both} -w 'cycles < 3'").stderr == """
      2 of 6 hours listed: makeup 3195.2 l, blowdown 1300.0 l, evaporation 1895.2 l.
      The search skipped 2 hours with no cycles.

      """
    expect run_command(both).stderr == """
      6 of 6 hours listed: makeup 4095.2 l, blowdown 1940.0 l, evaporation 2595.2 l.
      Makeup and evaporation leave out 3 hours with no estimate.

      """

    nothing = run_command("{both} -w 'cycles > 9'")
    expect nothing.exit_code == 0
    expect nothing.stderr == "0 of 6 hours listed.\nThe search skipped 2 hours with no cycles.\n"
  })
}

test "a search of cycles says how many rows it skipped" with scenarios {
  expected = """
    hour                  open_s  makeup_l  blowdown_l  evaporation_l  makeup_us  basin_us  cycles
    2027-01-05T07:00:00Z     720    1393.2       480.0          913.2     410.00   1190.00    2.90
    2027-01-05T08:00:00Z    1230    1802.0       820.0          982.0     405.00    890.00    2.19
    """
  with_tool(() => {
    result = run_command("{both} --where 'cycles < 3 or blowdown_l > 400'")
    expect_table_and_no_warning(result, expected)
    expect result.stderr == """
      2 of 6 hours listed: makeup 3195.2 l, blowdown 1300.0 l, evaporation 1895.2 l.
      The search skipped 2 hours with no cycles.

      """

    // They're counted even if nothing is listed, and another condition would leave them out too.
    expect run_command("{both} -w 'hour > 2027-01-05' -w 'cycles > 1'").stderr
      == "0 of 6 hours listed.\nThe search skipped 2 hours with no cycles.\n"
    expect not run_command("{both} -w 'cycles != null'").stderr.contains("skipped")
    expect not run_command("{both} --by day -w 'cycles > 1'").stderr.contains("skipped")
  })
}

test "the skipped rows are counted like the rest of the summary" with scenarios {
  year = "2027-01-01T00:00:00Z,valve,close\n2027-12-31T23:00:00Z,basin,900\n"
  with_tool(() => {
    expect run_on([year], "-w 'cycles > 1'").stderr.lines()[1]
      == "The search skipped 8,760 hours with no cycles."
    expect run_command("{both} --by 09:00,11:00 -w 'cycles > 1'").stderr.lines().last()
      == "The search skipped 1 shift with no cycles."
  })
}

test "a mistake in the condition or the order is reported before any log is read" with scenarios {
  with_tool(() => {
    expect run_command("--flow 40 x -s 'cycles desc'")
      == refusal(2, "--sort: expected the end at byte 7")
    expect run_command("--flow 40 x -w 'cycles <'")
      == refusal(2, "--where: expected a name or a value at byte 8")
    expect run_command("--flow 40 x -w 'cycle < 3'") == refusal(
      2,
      "--where: there's no column called cycle. The columns are hour, open_s, makeup_l, blowdown_l, evaporation_l, makeup_us, basin_us, cycles",
    )
  })
}

test "the flow has to be a number above 0" with scenarios {
  with_tool(() => {
    result = run_command("valve.csv " + each("", "--flow 0", "--flow -1", "--flow fast"))
    expect result.exit_code == 2 and result.stdout == "" and result.stderr.contains("--flow")
  })
}

test "a reader that goes away ends the tool with 141" with scenarios {
  with_tool(() => {
    process = start_command(both)
    process.close_output()
    expect process.wait_for_exit(1m) == 141
  })
}

const morning_log = """
  2027-01-05T07:00:00Z,makeup,410
  2027-01-05T07:00:00Z,basin,1190
  2027-01-05T07:10:00Z,valve,open
  2027-01-05T07:22:00Z,valve,close
  2027-01-05T08:00:00Z,makeup,405
  2027-01-05T08:00:00Z,basin,890
  2027-01-05T08:10:00Z,valve,open
  2027-01-05T08:30:30Z,valve,close
  2027-01-05T10:05:00Z,valve,open
  2027-01-05T10:08:00Z,valve,close
  2027-01-05T11:00:00Z,makeup,400
  2027-01-05T11:00:00Z,basin,1500

  """

test "--units m3 shows the volumes and their totals in cubic metres" with scenarios {
  expected = """
    hour                  open_s  makeup_m3  blowdown_m3  evaporation_m3  makeup_us  basin_us  cycles
    2027-01-05T07:00:00Z     720      1.393        0.480           0.913     410.00   1190.00    2.90
    2027-01-05T08:00:00Z    1230      1.802        0.820           0.982     405.00    890.00    2.19
    2027-01-05T09:00:00Z       0                   0.000
    2027-01-05T10:00:00Z     180                   0.120
    2027-01-05T11:00:00Z       0                   0.000                     400.00   1500.00    3.75
    """
  with_tool(() => {
    result = run_on([morning_log], each("", "--units l ", "--units gal ") + "--units m3")
    expect_table_and_no_warning(result, expected)
    expect result.stderr == """
      5 of 5 hours listed: makeup 3.195 m3, blowdown 1.420 m3, evaporation 1.895 m3.
      Makeup and evaporation leave out 3 hours with no estimate.

      """
  })
}

test "--units l is the default, and the last --units counts" with scenarios {
  expected = """
    hour                  open_s  makeup_l  blowdown_l  evaporation_l  makeup_us  basin_us  cycles
    2027-01-05T07:00:00Z     720    1393.2       480.0          913.2     410.00   1190.00    2.90
    2027-01-05T08:00:00Z    1230    1802.0       820.0          982.0     405.00    890.00    2.19
    2027-01-05T09:00:00Z       0                   0.0
    2027-01-05T10:00:00Z     180                 120.0
    2027-01-05T11:00:00Z       0                   0.0                    400.00   1500.00    3.75
    """
  with_tool(() => {
    result = run_on([morning_log], "--units m3 --units l")
    expect_table_and_no_warning(result, expected)
    expect result.stderr.contains("makeup 3195.2 l")
    expect result == run_on([morning_log])
  })
}

test "any other unit is refused" with scenarios {
  with_tool(() => {
    result = run_on([morning_log], "--units '{each("gal", "", "L", "M3", "m", "m³", "l,m3")}'")
    expect result.exit_code == 2 and result.stdout == "" and result.stderr.contains("--units")
  })
}

test "--where and --sort refuse the other unit's columns" with scenarios {
  (unit, other) = each(("m3", "l"), ("l", "m3"))
  name = "{each("makeup", "blowdown", "evaporation")}_{other}"
  message = "there's no column called {name}. The columns are hour, open_s, "
    + "makeup_{unit}, blowdown_{unit}, evaporation_{unit}, makeup_us, basin_us, cycles"
  with_tool(() => {
    for (option, text) in [
      ("--where", "{name} > 400"),
      ("--where", "{name} = null"),
      ("--sort", name),
    ] {
      expect run_on([morning_log], "--units {unit} {option} '{text}'")
        == refusal(2, "{option}: {message}")
    }
  })
}

test "evaporation in cubic metres is the difference of the printed figures" with scenarios {
  log = """
    2027-01-05T07:00:00Z,makeup,400
    2027-01-05T07:00:00Z,basin,1403
    2027-01-05T07:10:00Z,valve,open
    2027-01-05T07:28:13Z,valve,close
    2027-01-05T08:00:00Z,makeup,400
    2027-01-05T08:00:00Z,basin,1250
    2027-01-05T08:10:00Z,valve,open
    2027-01-05T08:18:12.800Z,valve,close

    """
  expected = """
    hour                  open_s  makeup_m3  blowdown_m3  evaporation_m3  makeup_us  basin_us  cycles
    2027-01-05T07:00:00Z    1093      1.917        0.547           1.370     400.00   1403.00    3.50
    2027-01-05T08:00:00Z   492.8      0.770        0.246           0.524     400.00   1250.00    3.12
    """
  with_tool(() => {
    result = run_on([log], "--flow 30 --units m3")
    expect_table_and_no_warning(result, expected)
    expect result.stderr
      == "2 of 2 hours listed: makeup 2.687 m3, blowdown 0.793 m3, evaporation 1.894 m3.\n"
  })
}

test "shifts can be searched and sorted in cubic metres" with scenarios {
  log = """
    2027-01-05T06:00:00+01:00,makeup,410
    2027-01-05T07:00:00+01:00,basin,1190
    2027-01-05T08:00:00+01:00,valve,open
    2027-01-05T09:00:00+01:00,valve,close
    2027-01-05T17:30:00+01:00,valve,open
    2027-01-05T20:00:00+01:00,valve,close
    2027-01-05T21:00:00+01:00,makeup,405
    2027-01-05T21:00:00+01:00,basin,1420
    2027-01-06T07:00:00+01:00,valve,open
    2027-01-06T07:40:00+01:00,valve,close
    2027-01-06T08:00:00+01:00,makeup,400
    2027-01-06T08:00:00+01:00,basin,1250

    """
  expected = """
    start                      shift  span_s  open_s  makeup_m3  blowdown_m3  evaporation_m3  makeup_us  basin_us  cycles
    2027-01-05T18:00:00+01:00      2   43200    7200     15.694        4.476          11.218     405.00   1420.00    3.50
    2027-01-05T06:00:00+01:00      1   43200    5400      9.744        3.357           6.387     410.00   1190.00    2.90
    """
  with_tool(() => {
    result = run_on(
      [log],
      "--flow 37.3 --units m3 --by 06:00,18:00 --zone Europe/Berlin "
        + "--where 'blowdown_m3 > 2 and cycles < 4' --sort -makeup_m3",
    )
    expect_table_and_no_warning(result, expected)
    expect result.stderr
      == "2 of 3 shifts listed: makeup 25.438 m3, blowdown 7.833 m3, evaporation 17.605 m3.\n"
  })
}

test "rows that print the same cubic metres match alike, and tie" with scenarios {
  log = """
    2027-01-05T07:00:00Z,valve,open
    2027-01-05T07:06:10Z,valve,close
    2027-01-05T08:00:00Z,valve,open
    2027-01-05T08:06:11Z,valve,close
    2027-01-05T09:00:00Z,valve,open
    2027-01-05T09:06:12Z,valve,close

    """
  expected = """
    hour                  open_s  makeup_m3  blowdown_m3  evaporation_m3  makeup_us  basin_us  cycles
    2027-01-05T07:00:00Z     370                   0.247
    2027-01-05T08:00:00Z     371                   0.247
    """
  with_tool(() => {
    result = run_on([log], "--units m3 --where 'blowdown_m3 = 0.247' --sort -blowdown_m3")
    expect_table_and_no_warning(result, expected)
    expect result.stderr == """
      2 of 3 hours listed: blowdown 0.494 m3.
      Makeup and evaporation leave out 2 hours with no estimate.

      """
  })
}

test "a day whose blowdown comes to 0.000 has no estimate" with scenarios {
  log = """
    2027-01-05T07:00:00Z,makeup,400
    2027-01-05T07:00:00Z,basin,1800
    2027-01-05T23:59:59Z,valve,open
    2027-01-06T01:00:00Z,valve,close
    2027-01-06T07:00:00Z,makeup,400
    2027-01-06T07:00:00Z,basin,1800

    """
  expected = """
    start                 span_s  open_s  makeup_m3  blowdown_m3  evaporation_m3  makeup_us  basin_us  cycles
    2027-01-05T00:00:00Z   61200       1                   0.000                     400.00   1800.00    4.50
    2027-01-06T00:00:00Z   25200    3600      6.480        1.440           5.040     400.00   1800.00    4.50
    """
  with_tool(() => {
    result = run_on([log], "--flow 24 --units m3 --by day")
    expect_table_and_no_warning(result, expected)
    expect result.stderr == """
      2 of 2 days listed: makeup 6.480 m3, blowdown 1.440 m3, evaporation 5.040 m3.
      Makeup and evaporation leave out 1 day with no estimate.

      """
  })
}

test "cycles stay within the ratio of the printed cubic metres" with scenarios {
  log = """
    2027-01-05T07:00:00Z,makeup,400
    2027-01-05T07:00:00Z,basin,1200
    2027-01-05T07:10:00Z,valve,open
    2027-01-05T07:18:13Z,valve,close

    """

  // The nearest to 739.5 litres is 0.740, but 0.740 / 0.247 is less than 3.
  expected = """
    hour                  open_s  makeup_m3  blowdown_m3  evaporation_m3  makeup_us  basin_us  cycles
    2027-01-05T07:00:00Z     493      0.741        0.247           0.494     400.00   1200.00    3.00
    """
  with_tool(() => {
    result = run_on([log], "--flow 30 --units m3 --where 'makeup_m3 = 0.741'")
    expect_table_and_no_warning(result, expected)
    expect result.stderr
      == "1 of 1 hour listed: makeup 0.741 m3, blowdown 0.247 m3, evaporation 0.494 m3.\n"
  })
}

// Runs the tool on a site's logs, and compares all that it prints with the model's.
fn check_against_model(
  site: Site,
  conditions: [Text],
  keys: [model.Key],
  matching: [model.Row],
  compares_cycles: Bool = false,
) {
  names = model.files.map(file => "{file.name}.csv")
  logs = model.files.map(file => site.log(file))
  wheres = where_options(conditions)
  sorts =
    keys.chunks(2).map(pair => "--sort " + pair.map(key => key.text(site.unit)).join(",")).join(" ")
  listed = model.sorted(matching, keys)
  scenarios.run(main, autostart: false, () => {
    for i, name in names { scenarios.write_file(name, logs[i]) }
    flow = model.with_point(site.flow, 3)
    result = run_command("--flow {flow} {site.unit.option} {names.join(" ")} {wheres} {sorts}")
    expect result.exit_code == 0
    expect result.stdout == site.table(listed)
    expect result.stderr
      == model.summary(listed, site.rows(), compares_cycles, "hour", site.unit)
        + site.warnings(site.rows())
  })
}

test "every hour, total and warning matches the model" (site: Site, keys: List<model.Key>)
    with scenarios {
  check_against_model(site, [], keys, site.rows())
}

test "events that crowd into a few moments match the model" (site: Site) with scenarios {
  crowded = site.crowded()
  check_against_model(crowded, [], [], crowded.rows())
}

// A generated log seldom has a row where rounding to the nearest would put the cycles above the
// ratio. Here the cycles are exact, so about half of the hours are such rows.
test "cubic metres at exact cycles match the model" (flow: model.Flow, keys: List<model.Key>)
    with scenarios {
  opening = model.Entry { quarter: 0, offset: :at_start, logged: :open, zone: :utc, file: :a }
  var entries: List<model.Entry> = [opening]
  for hour, basin in [404_000, 880_000, 1_200_000, 2_996_000] {
    logged = model.Logged.both(:usual(400_000), :usual(basin))
    entries.push(model.Entry { ..opening, quarter: 4 * hour + 1, logged })
  }

  site = Site { night: :new_year, entries, flow, unit: :m3 }
  check_against_model(site, [], keys, site.rows())
}

// Runs the tool on a site's logs. The flow is 40, unless the options give another.
fn run_on_site(site: Site, options: Str = "") -> CommandResult {
  logs = model.files.map(file => site.log(file))
  run_on(logs.map(log => log.trim_prefix(header)), "{site.unit.option} {options}")
}

test "the order of the logs and of their lines changes nothing" (site: Site, seed: Int)
    with scenarios {
  logged = each(site, site.crowded())
  var shuffled = copy logged, rng = random.new(seed)
  rng.shuffle(edit shuffled.entries)
  for edit entry in shuffled.entries { entry.file = model.files[rng.below(model.files.size)] }
  with_tool(() => { expect run_on_site(shuffled) == run_on_site(logged) })
}

test "a second copy of the lines up to any moment changes nothing" (site: Site, zone: model.Zone)
    with scenarios {
  logged = site.crowded()
  with_tool(() => {
    expected = run_on_site(logged)
    for end in Set.of(logged.entries.map(entry => entry.at())) {
      copies = logged.entries
        .filter(entry => entry.at() <= end)
        .map(entry => model.Entry { ..entry, zone, file: :c })
      expect run_on_site(Site { ..logged, entries: logged.entries + copies }) == expected
    }
  })
}

test "long stretches match the model, whatever the lines' order, their copies and the unit" (
  steps: Steps,
  seed: Int,
) with scenarios {
  lines = model_stretches.lines_of(steps)
  expected = [
    model_stretches.in_words(model_stretches.missing(lines)).map(times => missing(times)),
    model_stretches.in_words(model_stretches.stuck(lines)).map(times => stuck(times)),
  ].filter_map(line => line)

  var rng = random.new(seed)
  from = rng.choice(lines)?.at else Moment.epoch()
  var mixed = lines + lines.filter(line => from <= line.at <= from + 24h)
  rng.shuffle(edit mixed)
  with_tool(() => {
    found = warnings_in(run_on([lines.map(line => line.text()).join("")]))
    expect found.filter(line => line.contains("24 hours")) == expected
    expect warnings_in(run_on([mixed.map(line => line.text()).join("")], "--units m3 --by day"))
      == found
  })
}

table Search | in_litres: Str                      | in_cubic_metres: Str {
  all        | "true"                              | "true"
  wasteful   | "cycles < 3 and blowdown_l > 400"   | "cycles < 3 and blowdown_m3 > 0.4"
  not_low    | "not cycles < 1.5"                  | "not cycles < 1.5"
  either     | "cycles != 1 or open_s > 0"         | "cycles != 1 or open_s > 0"
  thirsty    | "not makeup_l <= 500 or open_s = 0" | "not makeup_m3 <= 0.5 or open_s = 0"
  unsampled  | "cycles = null"                     | "cycles = null"
}

fn Search.text(self, unit: model.Unit) -> Text {
  if unit is :l { @in_litres } else { @in_cubic_metres }
}

fn Search.compares_cycles(self) -> Bool { self is :wasteful | :not_low | :either }

fn Search.wants(self, row: model.Row, unit: model.Unit) -> Bool {
  open = row[:open_s]
  litre = if unit is :l { 10 } else { 1 }  // in a volume's last place
  match self {
    :all => true
    :wasteful => row.get(:cycles) is some(cycles) and cycles < 300 and row[:blowdown] > 400 * litre
    :not_low => row.get(:cycles) is some(cycles) and cycles >= 150
    :either => row.get(:cycles) is some(cycles) and (cycles != 100 or open > 0)
    :thirsty => (row.get(:makeup) is some(makeup) and makeup > 500 * litre) or open == 0
    :unsampled => not row.has(:cycles)
  }
}

test "the usual searches match the model" (site: Site, search: Search, keys: List<model.Key>)
    with scenarios {
  matching = site.rows().filter(row => search.wants(row, site.unit))
  check_against_model(site, [search.text(site.unit)], keys, matching, search.compares_cycles())
}

test "days and shifts match the model" (
  drawn: Site,
  plan: Plan,
  search: Search,
  keys: List<model.Key>,
) with scenarios {
  site = Site { ..each(drawn, drawn.crowded()), night: plan.plant.night else drawn.night }
  sort = keys.map(key => key.text(site.unit).replace("hour", "start")).join(",")
  options = "--flow {model.with_point(site.flow, 3)} {plan.options()} --sort '{sort}'"
  all = plan.rows(site)
  with_tool(() => {
    for wanted in [Search.all, search] {
      listed = model.sorted(all.filter(row => wanted.wants(row, site.unit)), keys)
      result = run_on_site(site, "{options} --where '{wanted.text(site.unit)}'")
      expect result.exit_code == 0
      expect result.stdout == plan.table(site, listed)
      expect result.stderr
        == model.summary(listed, all, wanted.compares_cycles(), plan.noun(), site.unit)
          + site.warnings(all, tick: 1)
    }
  })
}

// The dates that are tried are those in the table, and the first and last that can be typed.
test "a date compares with the date that's printed in each row" (drawn: Site, plan: Plan?)
    with scenarios {
  site = Site { ..drawn, night: plan?.plant.night else drawn.night }
  (options, name) = if plan is some(by) { (by.options(), "start") } else { (Text(), "hour") }
  with_tool(() => {
    all = starts_listed(site, options)
    dates = all.map(start => date_in(start)).filter(date => not date.starts_with("-"))
    for date in Set.of(dates + ["0000-01-01", "9999-12-31"]) {
      for sign in Sign.all {
        expected = all.filter(start => sign.holds(date_in(start), date))
        flipped = "{date} {model_conditions.mirrored(sign).text} {name}"
        expect starts_listed(site, "{options} -w '{name} {sign.text} {date}'") == expected
        expect starts_listed(site, "{options} -w '{flipped}'") == expected
      }

      if all.last() is some(last) and not last.starts_with("-") {
        expect starts_listed(site, "{options} -w '{name} in ({last}, {date})'")
          == all.filter(start => start == last or date_in(start) == date)
      }
    }
  })
}

// Returns the first cell of each row that's printed.
fn starts_listed(site: Site, options: Str) -> List<Text> {
  result = run_on_site(site, options)
  expect result.exit_code == 0
  result.stdout.lines()[1..].map(line => copy line.cut(' ').0)
}

type Terms = List<Term> where 1 <= it.size <= 2

fn check_terms(site: Site, terms: [Term], keys: [model.Key]) {
  rows = site.rows()
  conditions = terms.map(term => term.text(rows, site.night, site.unit))
  if terms.any(term => term.is_too_deep()) {
    with_tool(() => {
      expect run_command("{both} {where_options(conditions)}")
        == refusal(2, "--where: the filter is nested more than 100 deep")
    })
  } else {
    matching = rows.filter(row => terms.all(term => term.wants(row, rows, site.unit)))
    compares_cycles = terms.any(term => term.compares_cycles())
    check_against_model(site, conditions, keys, matching, compares_cycles)
  }
}

test "any conditions match the model" (site: Site, terms: Terms, keys: List<model.Key>)
    with scenarios {
  check_terms(site, terms, keys)
}

test "a condition is answered up to 100 deep, and refused from 101" with scenarios {
  term = model_conditions.nested(each(100, 101))
  entry = model.Entry { quarter: 0, offset: :at_start, logged: :open, zone: :utc, file: :a }
  check_terms(Site { night: :leap_day, entries: [entry], flow: 1, unit: :l }, [term], [])
}
