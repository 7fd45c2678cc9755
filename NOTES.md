# Notes

## Open questions
- Should a copy that ends partway through a moment count as "a second copy of a stretch" of the lines,
  which must never change the warnings? It's taken to mean a stretch of time, as in rule 12. Say a log has
  open 08:00, close 08:10, open 08:10 and close 08:20. A copy of just its first two lines gives 08:10 more
  closes than opens, so the valve closes there, and the close at 08:20 gets a warning. Mending that means
  changing how one moment's events count, and with it some tables, which were to stay as they are.

## Rules that must always hold
A row is an hour, or with `--by` a day or a shift.

1. When the valve stays open across rows, those rows' open seconds add up to exactly that time.
2. A row's cycles are never more than its makeup divided by its blowdown, as they're printed, in either unit.
3. A row that lacks either conductivity has no cycles.
4. No condition that compares cycles lists a row that has none.
5. Every hour, day or shift from the first event's to the last event's is there once, in time order
   until I sort them, unless my logs are refused. One that the clocks leave with no length has no row.
6. Sorting never loses or repeats a row.
7. A line or a condition that can't be understood is reported, and never skipped.
8. A row's open seconds are the time in it for which my logs have the valve open, no more or less.
9. The table has every row that matches and no other, in the order that I asked for.
10. A total is the sum of its column in the table, unless it says "about".
11. The order of my logs, and of their lines, never changes the table, the totals or the warnings.
12. Adding a second copy of all my lines for some stretch of time changes none of those either.
13. Logs are refused for their span just when it's more than 200,000 UTC hours, whatever the rows are.
14. In any zone, every moment from the first event to the last lies in just one row, so all the days'
    or shifts' open seconds add up to exactly what the hours' do.
15. The unit never changes a row's time, seconds, conductivities or cycles, or the warnings.
16. `makeup_m3` is the nearest figure to its litres, unless that would break rule 2. In just such rows
    it's raised to the least figure that keeps the rule, and evaporation and the totals follow.
17. `<`, `=` and `>` with one date share out all the rows, each to just one, by its printed date.

## Other rules
- A log needs its header, but its columns may be in any order, and others are ignored. Letter case
  and spaces around a cell don't matter, and `closed` means `close`. A second `time`, `source` or
  `value` column is refused.
- A quoted cell may span lines, but it's a bad line if it has both a time and a source among its commas,
  since stray quotes have then swallowed an event. So is a quote inside a cell that isn't quoted.
- One bad line stops the run, with its file and line number, and no table is printed. An empty line is
  skipped, but one of only spaces or commas is bad.
- A bad line is reported before a span that's too long, and that before a figure that's too large.
- A sample that's blank or rounds to 0 is no reading, but still counts as an event. A negative one is
  a bad line. Samples and their means are rounded half up to 0.01, and times are kept to a microsecond.
- A leap second counts as the second after it, so events in those two seconds can change places, or
  fall at one moment.
- Hours are UTC's, so in a zone that's off by half an hour they aren't the wall clock's.
- `--by` and `--zone` are taken just as they're typed, so `Day`, `6:00`, a space after a comma and
  `europe/berlin` are refused. If one is given twice, the earlier value isn't checked.
- `--units` is taken just as it's typed too, so `L` and `M3` are refused, and an earlier one isn't checked.
- Cubic metres are rounded from the printed litres, so 246.45 litres is 246.5 and then 0.247. Figures
  that are too large in litres are refused in either unit.
- When the clocks go back across a start time, the repeated time stays in the row that has begun.
- An offset that isn't whole minutes, as in Liberia until 1972, is printed with its seconds, as in
  `-00:44:30`. A `start` outside the years 0 to 9999 has a sign and six digits for its year. A condition
  can't take either form, so give it that time in UTC, or a date.
- A figure that's too large is reported by its row's start in UTC. Only the table's own rows are
  worked out, so with `--by` the hours' figures needn't fit.
- A reading isn't carried into later rows.
- The valve is closed until its first open. An open while it's open, or a close while it's closed,
  changes nothing. If it never closes, it's open until the last event in any log. Each of these three
  gets one warning, however often it happens. The warnings are about what a moment's events come to,
  so two opens at one moment are no oddity on a closed valve, and are one on an open valve.
- Opens and closes that cancel out still count as events, for the first and last rows and for how
  long a valve that never closes stays open.
- For the "missing" warning, any open or close is a valve event, even one that changes nothing. Logs with
  no valve event get it once however long they are, and logs with no events at all don't get it.
- The warnings come after the summary, in a fixed order of their kinds. A valve that never closes, and is
  open for more than 24 hours, gets both of those warnings.
- The first and last rows aren't scaled up for the part that the logs don't cover.
- `--flow` has at most three decimal places. If it's given twice, the last one counts.
- A condition tests the figures as they're printed. No row has a date that the clocks skip.
- A date that's compared with a typed time or date, and not with a column, means its midnight in UTC, or
  with `--by` the moment that day begins on the plant's clock.
- `cycles = null` doesn't count as comparing cycles, so that rows without them can still be listed.
- A condition is refused if a part of it is inside more than 100 parentheses and `not`s.
- A second `--where` has to match too, and a second `--sort` breaks the first one's ties.
- The totals are of the listed rows. A row with no makeup adds only its blowdown, and the summary
  says how many of those there were. If none has a makeup, only blowdown is totalled.
- A total of 100 trillion litres or more, which is 100 billion cubic metres, isn't exact, and has "about"
  before it. It's given to a whole litre, so in cubic metres it still has three decimals.
