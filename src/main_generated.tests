// Whole runs on generated logs and options, compared with the model or with one another.
import random
import server/scenarios { CommandResult, run_command }
import ./commands { both, date_in, refusal, run_on, warnings_in, where_options, with_tool }
import ./model { Key, Site }
import ./model_conditions { Search, Sign, Term }
import ./model_shifts { By, Plan }
import ./model_stretches { Steps }

fn run_on_site(site: Site, options: Str = "") -> CommandResult {
  names = model.files.map(file => "{file.name}.csv")
  for i, file in model.files { scenarios.write_file(names[i], site.log(file)) }
  flow = model.with_point(site.flow, 3)
  run_command("--flow {flow} {site.unit.option} {names.join(" ")} {options}")
}

// Runs the tool on a site's logs, and compares all that it prints with the model's. `matching` is
// the rows that the conditions should list.
fn check_against_model(
  site: Site,
  by: By,
  conditions: [Text],
  keys: [Key],
  matching: [model.Row],
  compares_cycles: Bool = false,
) {
  all = by.rows(site)
  listed = model.sorted(matching, keys)
  expected = CommandResult {
    stdout: by.table(site, listed),
    stderr: model.summary(listed, all, compares_cycles, by.noun(), site.unit) + site.warnings(all),
  }

  // The keys are typed in one --sort, and then in several.
  typed = keys.map(key => key.text(site.unit, by.start_heading()))
  together = "--sort '{typed.join(",")}'"
  in_pairs = typed.chunks(2).map(pair => "--sort {pair.join(",")}").join(" ")
  with_tool(() => {
    for sorts in [together, in_pairs] {
      expect run_on_site(site, "{by.options()} {where_options(conditions)} {sorts}") == expected
    }
  })
}

test "every hour, total and warning matches the model" (site: Site, keys: List<Key>)
    with scenarios {
  check_against_model(site, :hours, [], keys, site.rows())
}

test "events that crowd into a few moments match the model" (site: Site) with scenarios {
  crowded = site.crowded()
  check_against_model(crowded, :hours, [], [], crowded.rows())
}

// A generated log seldom has a row where rounding to the nearest would put the cycles above the
// ratio. Here the cycles are exact, so about half of the hours are such rows.
test "cubic metres at exact cycles match the model" (flow: model.Flow, keys: List<Key>)
    with scenarios {
  opening = model.Entry { quarter: 0, offset: :at_start, logged: :open, zone: :utc, file: :a }
  var entries: List<model.Entry> = [opening]
  for hour, basin in [404_000, 880_000, 1_200_000, 2_996_000] {
    logged = model.Logged.both(:usual(400_000), :usual(basin))
    entries.push(model.Entry { ..opening, quarter: 4 * hour + 1, logged })
  }

  site = Site { night: :new_year, entries, flow, unit: :m3 }
  check_against_model(site, :hours, [], keys, site.rows())
}

fn check_search(site: Site, by: By, search: Search, keys: [Key]) {
  matching = by.rows(site).filter(row => search.wants(row, site.unit))
  check_against_model(site, by, [search.text(site.unit)], keys, matching, search.compares_cycles())
}

test "the usual searches match the model" (site: Site, search: Search, keys: List<Key>)
    with scenarios {
  check_search(site, :hours, search, keys)
}

test "days and shifts match the model" (drawn: Site, plan: Plan, search: Search, keys: List<Key>)
    with scenarios {
  by = By.plan(plan)
  site = by.on_its_night(each(drawn, drawn.crowded()))
  for wanted in [Search.all, search] { check_search(site, by, wanted, keys) }
}

type Terms = List<Term> where 1 <= it.size <= 2

fn check_terms(site: Site, terms: [Term], keys: [Key]) {
  rows = site.rows()
  conditions = terms.map(term => term.text(rows, site.night, site.unit))
  if terms.any(term => term.is_too_deep()) {
    with_tool(() => {
      expect run_command("{both} {where_options(conditions)}")
        == refusal(2, "--where: the filter is nested more than 100 deep")
    })
  } else {
    matching = rows.filter(row => terms.all(term => term.wants(row, rows, site.unit)))
    compares_cycles = terms.any(term => term.compares_cycles())
    check_against_model(site, :hours, conditions, keys, matching, compares_cycles)
  }
}

test "any conditions match the model" (site: Site, terms: Terms, keys: List<Key>) with scenarios {
  check_terms(site, terms, keys)
}

test "a condition is answered up to 100 deep, and refused from 101" with scenarios {
  term = model_conditions.nested(each(100, 101))
  entry = model.Entry { quarter: 0, offset: :at_start, logged: :open, zone: :utc, file: :a }
  check_terms(Site { night: :leap_day, entries: [entry], flow: 1, unit: :l }, [term], [])
}

// Returns the first cell of each row that's printed.
fn starts_listed(site: Site, options: Str) -> List<Text> {
  result = run_on_site(site, options)
  expect result.exit_code == 0
  result.stdout.lines()[1..].map(line => copy line.cut(' ').0)
}

// The dates that are tried are those in the table, and the first and last that can be typed.
test "a date compares with the date that's printed in each row" (drawn: Site, by: By)
    with scenarios {
  site = by.on_its_night(drawn)
  options = by.options()
  name = by.start_heading()
  with_tool(() => {
    all = starts_listed(site, options)
    dates = all.map(start => date_in(start)).filter(date => not date.starts_with("-"))
    for date in Set.of(dates + ["0000-01-01", "9999-12-31"]) {
      for sign in Sign.all {
        expected = all.filter(start => sign.holds(date_in(start), date))
        flipped = "{date} {model_conditions.mirrored(sign).text} {name}"
        expect starts_listed(site, "{options} -w '{name} {sign.text} {date}'") == expected
        expect starts_listed(site, "{options} -w '{flipped}'") == expected
      }

      if all.last() is some(last) and not last.starts_with("-") {
        expect starts_listed(site, "{options} -w '{name} in ({last}, {date})'")
          == all.filter(start => start == last or date_in(start) == date)
      }
    }
  })
}

test "the order of the logs and of their lines changes nothing" (site: Site, seed: Int)
    with scenarios {
  logged = each(site, site.crowded())
  var shuffled = copy logged, rng = random.new(seed)
  rng.shuffle(edit shuffled.entries)
  for edit entry in shuffled.entries { entry.file = model.files[rng.below(model.files.size)] }
  with_tool(() => { expect run_on_site(shuffled) == run_on_site(logged) })
}

test "a second copy of the lines up to any moment changes nothing" (site: Site, zone: model.Zone)
    with scenarios {
  logged = site.crowded()
  with_tool(() => {
    expected = run_on_site(logged)
    for end in Set.of(logged.entries.map(entry => entry.at())) {
      copies = logged.entries
        .filter(entry => entry.at() <= end)
        .map(entry => model.Entry { ..entry, zone, file: :c })
      expect run_on_site(Site { ..logged, entries: logged.entries + copies }) == expected
    }
  })
}

test "long stretches match the model, whatever the lines' order, their copies and the unit" (
  steps: Steps,
  seed: Int,
) with scenarios {
  lines = model_stretches.lines_of(steps)
  var rng = random.new(seed)
  from = rng.choice(lines)?.at else Moment.epoch()
  var mixed = lines + lines.filter(line => from <= line.at <= from + 24h)
  rng.shuffle(edit mixed)
  with_tool(() => {
    found = warnings_in(run_on([lines.map(line => line.text()).join("")]))
    expect found.filter(line => line.contains("24 hours")) == model_stretches.warnings(lines)
    expect warnings_in(run_on([mixed.map(line => line.text()).join("")], "--units m3 --by day"))
      == found
  })
}
