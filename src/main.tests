// These tests run the real main on a simulated machine.
import random
import server/scenarios { CommandResult, run_command, start_command }
import ./commands {
  both, date_in, expect_table_and_no_warning, header, missing, refusal, run_on, stuck, warnings_in,
  where_options, with_tool,
}
import ./model { Site }
import ./model_conditions { Sign, Term }
import ./model_shifts { Plan }
import ./model_stretches { Steps }

test "the logs are merged, and every hour is listed" with scenarios {
  with_tool(() => {
    result = run_command(each(both, "conductivity.csv valve.csv --flow 40.0"))
    expect result.exit_code == 0
    expect result.stdout == """
      hour                  open_s  makeup_l  blowdown_l  evaporation_l  makeup_us  basin_us  cycles
      2027-01-05T06:00:00Z     300     900.0       200.0          700.0     400.00   1800.00    4.50
      2027-01-05T07:00:00Z     720    1393.2       480.0          913.2     410.00   1190.00    2.90
      2027-01-05T08:00:00Z    1230    1802.0       820.0          982.0     405.00    890.00    2.19
      2027-01-05T09:00:00Z     660                 440.0                    402.00
      2027-01-05T10:00:00Z       0                   0.0
      2027-01-05T11:00:00Z       0                   0.0                    398.00   2610.00    6.55

      """
  })
}

test "a condition chooses the hours" with scenarios {
  with_tool(() => {
    expect run_command("{both} --where 'cycles < 3 and blowdown_l > 400'").stdout == """
      hour                  open_s  makeup_l  blowdown_l  evaporation_l  makeup_us  basin_us  cycles
      2027-01-05T07:00:00Z     720    1393.2       480.0          913.2     410.00   1190.00    2.90
      2027-01-05T08:00:00Z    1230    1802.0       820.0          982.0     405.00    890.00    2.19

      """
  })
}

test "the matching hours are sorted" with scenarios {
  with_tool(() => {
    expect run_command("{both} --where 'blowdown_l > 400' --sort -cycles").stdout == """
      hour                  open_s  makeup_l  blowdown_l  evaporation_l  makeup_us  basin_us  cycles
      2027-01-05T07:00:00Z     720    1393.2       480.0          913.2     410.00   1190.00    2.90
      2027-01-05T08:00:00Z    1230    1802.0       820.0          982.0     405.00    890.00    2.19
      2027-01-05T09:00:00Z     660                 440.0                    402.00

      """
    expect run_command("{both} -s -cycles").stdout.lines()[1].starts_with("2027-01-05T11")
  })
}

test "a second --where or --sort adds to the first" with scenarios {
  with_tool(() => {
    expect run_command("{both} -w 'cycles < 3' -w 'blowdown_l > 400'")
      == run_command("{both} -w 'cycles < 3 and blowdown_l > 400'")
    expect run_command("{both} -s open_s -s -hour") == run_command("{both} -s open_s,-hour")
  })
}

test "the listed hours are totalled, on standard error" with scenarios {
  with_tool(() => {
    expect run_command("{both} -w 'cycles < 3'").stderr == """
      2 of 6 hours listed: makeup 3195.2 l, blowdown 1300.0 l, evaporation 1895.2 l.
      The search skipped 2 hours with no cycles.

      """
    expect run_command(both).stderr == """
      6 of 6 hours listed: makeup 4095.2 l, blowdown 1940.0 l, evaporation 2595.2 l.
      Makeup and evaporation leave out 3 hours with no estimate.

      """

    nothing = run_command("{both} -w 'cycles > 9'")
    expect nothing.exit_code == 0
    expect nothing.stderr == "0 of 6 hours listed.\nThe search skipped 2 hours with no cycles.\n"
  })
}

test "a search of cycles says how many rows it skipped" with scenarios {
  expected = """
    hour                  open_s  makeup_l  blowdown_l  evaporation_l  makeup_us  basin_us  cycles
    2027-01-05T07:00:00Z     720    1393.2       480.0          913.2     410.00   1190.00    2.90
    2027-01-05T08:00:00Z    1230    1802.0       820.0          982.0     405.00    890.00    2.19
    """
  with_tool(() => {
    result = run_command("{both} --where 'cycles < 3 or blowdown_l > 400'")
    expect_table_and_no_warning(result, expected)
    expect result.stderr == """
      2 of 6 hours listed: makeup 3195.2 l, blowdown 1300.0 l, evaporation 1895.2 l.
      The search skipped 2 hours with no cycles.

      """

    // They're counted even if nothing is listed, and another condition would leave them out too.
    expect run_command("{both} -w 'hour > 2027-01-05' -w 'cycles > 1'").stderr
      == "0 of 6 hours listed.\nThe search skipped 2 hours with no cycles.\n"
    expect not run_command("{both} -w 'cycles != null'").stderr.contains("skipped")
    expect not run_command("{both} --by day -w 'cycles > 1'").stderr.contains("skipped")
  })
}

test "the skipped rows are counted like the rest of the summary" with scenarios {
  year = "2027-01-01T00:00:00Z,valve,close\n2027-12-31T23:00:00Z,basin,900\n"
  with_tool(() => {
    expect run_on([year], "-w 'cycles > 1'").stderr.lines()[1]
      == "The search skipped 8,760 hours with no cycles."
    expect run_command("{both} --by 09:00,11:00 -w 'cycles > 1'").stderr.lines().last()
      == "The search skipped 1 shift with no cycles."
  })
}

test "a mistake in the condition or the order is reported before any log is read" with scenarios {
  with_tool(() => {
    expect run_command("--flow 40 x -s 'cycles desc'")
      == refusal(2, "--sort: expected the end at byte 7")
    expect run_command("--flow 40 x -w 'cycles <'")
      == refusal(2, "--where: expected a name or a value at byte 8")
    expect run_command("--flow 40 x -w 'cycle < 3'") == refusal(
      2,
      "--where: there's no column called cycle. The columns are hour, open_s, makeup_l, blowdown_l, evaporation_l, makeup_us, basin_us, cycles",
    )
  })
}

test "the flow has to be a number above 0" with scenarios {
  with_tool(() => {
    result = run_command("valve.csv " + each("", "--flow 0", "--flow -1", "--flow fast"))
    expect result.exit_code == 2 and result.stdout == "" and result.stderr.contains("--flow")
  })
}

test "a reader that goes away ends the tool with 141" with scenarios {
  with_tool(() => {
    process = start_command(both)
    process.close_output()
    expect process.wait_for_exit(1m) == 141
  })
}

// Runs the tool on a site's logs, and compares all that it prints with the model's.
fn check_against_model(
  site: Site,
  conditions: [Text],
  keys: [model.Key],
  matching: [model.Row],
  compares_cycles: Bool = false,
) {
  names = model.files.map(file => "{file.name}.csv")
  logs = model.files.map(file => site.log(file))
  wheres = where_options(conditions)
  sorts =
    keys.chunks(2).map(pair => "--sort " + pair.map(key => key.text(site.unit)).join(",")).join(" ")
  listed = model.sorted(matching, keys)
  scenarios.run(main, autostart: false, () => {
    for i, name in names { scenarios.write_file(name, logs[i]) }
    flow = model.with_point(site.flow, 3)
    result = run_command("--flow {flow} {site.unit.option} {names.join(" ")} {wheres} {sorts}")
    expect result.exit_code == 0
    expect result.stdout == site.table(listed)
    expect result.stderr
      == model.summary(listed, site.rows(), compares_cycles, "hour", site.unit)
        + site.warnings(site.rows())
  })
}

test "every hour, total and warning matches the model" (site: Site, keys: List<model.Key>)
    with scenarios {
  check_against_model(site, [], keys, site.rows())
}

test "events that crowd into a few moments match the model" (site: Site) with scenarios {
  crowded = site.crowded()
  check_against_model(crowded, [], [], crowded.rows())
}

// A generated log seldom has a row where rounding to the nearest would put the cycles above the
// ratio. Here the cycles are exact, so about half of the hours are such rows.
test "cubic metres at exact cycles match the model" (flow: model.Flow, keys: List<model.Key>)
    with scenarios {
  opening = model.Entry { quarter: 0, offset: :at_start, logged: :open, zone: :utc, file: :a }
  var entries: List<model.Entry> = [opening]
  for hour, basin in [404_000, 880_000, 1_200_000, 2_996_000] {
    logged = model.Logged.both(:usual(400_000), :usual(basin))
    entries.push(model.Entry { ..opening, quarter: 4 * hour + 1, logged })
  }

  site = Site { night: :new_year, entries, flow, unit: :m3 }
  check_against_model(site, [], keys, site.rows())
}

// Runs the tool on a site's logs. The flow is 40, unless the options give another.
fn run_on_site(site: Site, options: Str = "") -> CommandResult {
  logs = model.files.map(file => site.log(file))
  run_on(logs.map(log => log.trim_prefix(header)), "{site.unit.option} {options}")
}

test "the order of the logs and of their lines changes nothing" (site: Site, seed: Int)
    with scenarios {
  logged = each(site, site.crowded())
  var shuffled = copy logged, rng = random.new(seed)
  rng.shuffle(edit shuffled.entries)
  for edit entry in shuffled.entries { entry.file = model.files[rng.below(model.files.size)] }
  with_tool(() => { expect run_on_site(shuffled) == run_on_site(logged) })
}

test "a second copy of the lines up to any moment changes nothing" (site: Site, zone: model.Zone)
    with scenarios {
  logged = site.crowded()
  with_tool(() => {
    expected = run_on_site(logged)
    for end in Set.of(logged.entries.map(entry => entry.at())) {
      copies = logged.entries
        .filter(entry => entry.at() <= end)
        .map(entry => model.Entry { ..entry, zone, file: :c })
      expect run_on_site(Site { ..logged, entries: logged.entries + copies }) == expected
    }
  })
}

test "long stretches match the model, whatever the lines' order, their copies and the unit" (
  steps: Steps,
  seed: Int,
) with scenarios {
  lines = model_stretches.lines_of(steps)
  expected = [
    model_stretches.in_words(model_stretches.missing(lines)).map(times => missing(times)),
    model_stretches.in_words(model_stretches.stuck(lines)).map(times => stuck(times)),
  ].filter_map(line => line)

  var rng = random.new(seed)
  from = rng.choice(lines)?.at else Moment.epoch()
  var mixed = lines + lines.filter(line => from <= line.at <= from + 24h)
  rng.shuffle(edit mixed)
  with_tool(() => {
    found = warnings_in(run_on([lines.map(line => line.text()).join("")]))
    expect found.filter(line => line.contains("24 hours")) == expected
    expect warnings_in(run_on([mixed.map(line => line.text()).join("")], "--units m3 --by day"))
      == found
  })
}

table Search | in_litres: Str                      | in_cubic_metres: Str {
  all        | "true"                              | "true"
  wasteful   | "cycles < 3 and blowdown_l > 400"   | "cycles < 3 and blowdown_m3 > 0.4"
  not_low    | "not cycles < 1.5"                  | "not cycles < 1.5"
  either     | "cycles != 1 or open_s > 0"         | "cycles != 1 or open_s > 0"
  thirsty    | "not makeup_l <= 500 or open_s = 0" | "not makeup_m3 <= 0.5 or open_s = 0"
  unsampled  | "cycles = null"                     | "cycles = null"
}

fn Search.text(self, unit: model.Unit) -> Text {
  if unit is :l { @in_litres } else { @in_cubic_metres }
}

fn Search.compares_cycles(self) -> Bool { self is :wasteful | :not_low | :either }

fn Search.wants(self, row: model.Row, unit: model.Unit) -> Bool {
  open = row[:open_s]
  litre = if unit is :l { 10 } else { 1 }  // in a volume's last place
  match self {
    :all => true
    :wasteful => row.get(:cycles) is some(cycles) and cycles < 300 and row[:blowdown] > 400 * litre
    :not_low => row.get(:cycles) is some(cycles) and cycles >= 150
    :either => row.get(:cycles) is some(cycles) and (cycles != 100 or open > 0)
    :thirsty => (row.get(:makeup) is some(makeup) and makeup > 500 * litre) or open == 0
    :unsampled => not row.has(:cycles)
  }
}

test "the usual searches match the model" (site: Site, search: Search, keys: List<model.Key>)
    with scenarios {
  matching = site.rows().filter(row => search.wants(row, site.unit))
  check_against_model(site, [search.text(site.unit)], keys, matching, search.compares_cycles())
}

test "days and shifts match the model" (
  drawn: Site,
  plan: Plan,
  search: Search,
  keys: List<model.Key>,
) with scenarios {
  site = Site { ..each(drawn, drawn.crowded()), night: plan.plant.night else drawn.night }
  sort = keys.map(key => key.text(site.unit).replace("hour", "start")).join(",")
  options = "--flow {model.with_point(site.flow, 3)} {plan.options()} --sort '{sort}'"
  all = plan.rows(site)
  with_tool(() => {
    for wanted in [Search.all, search] {
      listed = model.sorted(all.filter(row => wanted.wants(row, site.unit)), keys)
      result = run_on_site(site, "{options} --where '{wanted.text(site.unit)}'")
      expect result.exit_code == 0
      expect result.stdout == plan.table(site, listed)
      expect result.stderr
        == model.summary(listed, all, wanted.compares_cycles(), plan.noun(), site.unit)
          + site.warnings(all, tick: 1)
    }
  })
}

// The dates that are tried are those in the table, and the first and last that can be typed.
test "a date compares with the date that's printed in each row" (drawn: Site, plan: Plan?)
    with scenarios {
  site = Site { ..drawn, night: plan?.plant.night else drawn.night }
  (options, name) = if plan is some(by) { (by.options(), "start") } else { (Text(), "hour") }
  with_tool(() => {
    all = starts_listed(site, options)
    dates = all.map(start => date_in(start)).filter(date => not date.starts_with("-"))
    for date in Set.of(dates + ["0000-01-01", "9999-12-31"]) {
      for sign in Sign.all {
        expected = all.filter(start => sign.holds(date_in(start), date))
        flipped = "{date} {model_conditions.mirrored(sign).text} {name}"
        expect starts_listed(site, "{options} -w '{name} {sign.text} {date}'") == expected
        expect starts_listed(site, "{options} -w '{flipped}'") == expected
      }

      if all.last() is some(last) and not last.starts_with("-") {
        expect starts_listed(site, "{options} -w '{name} in ({last}, {date})'")
          == all.filter(start => start == last or date_in(start) == date)
      }
    }
  })
}

// Returns the first cell of each row that's printed.
fn starts_listed(site: Site, options: Str) -> List<Text> {
  result = run_on_site(site, options)
  expect result.exit_code == 0
  result.stdout.lines()[1..].map(line => copy line.cut(' ').0)
}

type Terms = List<Term> where 1 <= it.size <= 2

fn check_terms(site: Site, terms: [Term], keys: [model.Key]) {
  rows = site.rows()
  conditions = terms.map(term => term.text(rows, site.night, site.unit))
  if terms.any(term => term.is_too_deep()) {
    with_tool(() => {
      expect run_command("{both} {where_options(conditions)}")
        == refusal(2, "--where: the filter is nested more than 100 deep")
    })
  } else {
    matching = rows.filter(row => terms.all(term => term.wants(row, rows, site.unit)))
    compares_cycles = terms.any(term => term.compares_cycles())
    check_against_model(site, conditions, keys, matching, compares_cycles)
  }
}

test "any conditions match the model" (site: Site, terms: Terms, keys: List<model.Key>)
    with scenarios {
  check_terms(site, terms, keys)
}

test "a condition is answered up to 100 deep, and refused from 101" with scenarios {
  term = model_conditions.nested(each(100, 101))
  entry = model.Entry { quarter: 0, offset: :at_start, logged: :open, zone: :utc, file: :a }
  check_terms(Site { night: :leap_day, entries: [entry], flow: 1, unit: :l }, [term], [])
}
