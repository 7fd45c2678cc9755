# Notes

## Rules that must always hold
A row is an hour, or with `--by` a day or a shift.

1. Every row from the first event's to the last event's is there once, in time order until I sort them,
   so in any zone each moment between those events lies in just one row. A day or shift that the clocks
   leave with no length has no row.
2. A row's open seconds are the time in it for which my logs have the valve open, no more or less. So an
   opening that spans rows is split among them exactly, and days or shifts add up to just what the hours do.
3. A row's cycles are never more than its makeup divided by its blowdown, as they're printed, in either
   unit. `makeup_m3` is the nearest figure to its litres unless that would break this rule. In just such
   rows it's raised to the least figure that keeps the rule, and evaporation and the totals follow.
4. A row that lacks either conductivity has no cycles, and no condition that compares cycles lists it.
5. The table has every row that matches, once each and no other, in the order that I asked for.
6. `<`, `=` and `>` with one date share out all the rows, each to just one, by its printed date.
7. A total is the sum of its column in the table, unless it says "about".
8. The table, the totals and the warnings never change with the order of my logs or of their lines, or
   with a second copy of a stretch of time that has all of each moment's lines.
9. The unit never changes a row's time, seconds, conductivities or cycles, or the warnings.
10. A line or a condition that can't be understood is reported, and never skipped.
11. Logs are refused for their span just when it's more than 200,000 UTC hours, whatever the rows are.

## Other rules
**Logs**
- A log needs its header, but its columns may be in any order. Letter case and spaces around a cell don't
  matter, and `closed` means `close`. A second `time`, `source` or `value` column is refused.
- A quoted cell may span lines, but it's a bad line if it has both a time and a source among its commas,
  since stray quotes have then swallowed an event. So is a quote inside a cell that isn't quoted.
- One bad line stops the run, and is reported with its file and line number. An empty line is skipped, but
  one of only spaces or commas is bad.
- A bad line is reported before a span that's too long, and that before a figure that's too large.
- A sample that's blank or rounds to 0 is no reading, and a negative one is a bad line. Samples and their
  means are rounded half up to 0.01.
- A sample with no reading is still an event, and so are opens and closes that cancel out. They count for
  the first and last rows, and for how long a valve that never closes stays open.
- A leap second counts as the second after it, so events in those two seconds can change places, or
  fall at one moment.

**Warnings**
- The warnings are about what a moment's events come to, so two opens at one moment get no warning on a
  closed valve, and count once on an open valve.
- For the "missing" warning, any open or close is a valve event, even one that changes nothing. Logs with
  no valve event get it once however long they are, and logs with no events at all don't get it.
- The warnings come after the summary, in a fixed order of their kinds. A valve that never closes, and is
  open for more than 24 hours, gets both of those warnings.

**Options**
- `--flow` has at most three decimal places. If it's given twice, the last one counts.
- `--by`, `--zone` and `--units` are taken just as they're typed, so `Day`, `6:00`, a space after a comma,
  `europe/berlin` and `M3` are refused. If one is given twice, the earlier value isn't checked.
- A second `--where` has to match too, and a second `--sort` breaks the first one's ties.

**Conditions**
- A condition tests the figures as they're printed. No row has a date that the clocks skip.
- A date that's compared with a typed time or date, and not with a column, means its midnight in UTC, or
  with `--by` the moment that day begins on the plant's clock.
- `cycles = null` doesn't count as comparing cycles, so that rows without them can still be listed.
- A condition is refused if a part of it is inside more than 100 parentheses and `not`s.

**What's printed**
- An offset that isn't whole minutes, as in Liberia until 1972, is printed with its seconds, as in
  `-00:44:30`. A `start` outside the years 0 to 9999 has a sign and six digits for its year. A condition
  can't take either form, so give it that time in UTC, or a date.
- A figure that's too large in litres is refused in either unit, and is reported by its row's start in
  UTC. Only the table's own rows are worked out, so with `--by` the hours' figures needn't fit.
- A row with no makeup adds only its blowdown to the totals, and the summary says how many of those there
  were. If no listed row has a makeup, only blowdown is totalled.
- A total that says "about" is given to a whole litre, so in cubic metres it still has three decimals.
