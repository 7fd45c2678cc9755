# Blowdown Log Search

Rebuilds a cooling tower's hourly makeup, blowdown, evaporation and cycles of concentration from its
valve and conductivity logs, and lists the hours that match your condition. It can list days or shifts
instead, by the plant's own clock, and give its volumes in litres or cubic metres.

Build it with `stet release -o out/blowdown`. Then:

    $ out/blowdown --flow 40 examples/*.csv --where 'cycles < 3 and blowdown_l > 400' --sort -blowdown_l
    hour                  open_s  makeup_l  blowdown_l  evaporation_l  makeup_us  basin_us  cycles
    2027-01-05T08:00:00Z    1230    1802.0       820.0          982.0     405.00    890.00    2.19
    2027-01-05T07:00:00Z     720    1393.2       480.0          913.2     410.00   1190.00    2.90
    2 of 6 hours listed: makeup 3195.2 l, blowdown 1300.0 l, evaporation 1895.2 l.
    The search skipped 2 hours with no cycles.

`--flow` is the litres a minute that pass through the open valve. The totals and any warnings go to
standard error. The exit code is 0 even if nothing matches, 1 for a bad log, 2 for a bad option or a
file that can't be read, 3 if the output was lost, and 141 if its reader stopped early, as `head` does.
A table that's cut short still gets its warnings, but no totals.

## Logs
Name any number of CSV files, or none to read standard input. The files and their lines may be in any
order. A time needs `Z` or an offset, and conductivity is in µS/cm.

    time,source,value
    2027-01-05T08:00:00Z,makeup,405
    2027-01-05T08:00:00Z,basin,890
    2027-01-05T08:10:00Z,valve,open
    2027-01-05T10:20:30+02:00,valve,close

The valve is closed until its first open, and is then open until the next close, or else until the last
event in any log. An open while it's open, or a close while it's closed, changes nothing.

The valve's events at one moment count together, whichever logs they're in. More opens than closes are
one open, more closes than opens are one close, and as many of each leave the valve as it was. Two
times are one moment if they agree to the microsecond, however their offsets are written.

Logs may overlap. Samples count once if they have the same probe, the same moment and the same reading
once it's rounded to 0.01, whether they're in one log or several. A logger that really takes two equal
samples in one tick of its clock can't be told from an overlap, so those count once too.

All the logs together may span at most 200,000 hours, which is nearly 23 years, from the first event's
hour to the last event's inclusive. More is refused with exit code 1, whatever `--where` says, and the
message gives the earliest and latest times. A wrong date inside that limit isn't refused, though it may
bring one of the warnings below.

A last line with no line ending is trusted, with no warning. So beware of a log that's still being
written, which may end in a cut figure, such as `12` for `1200`.

## Warnings
You're warned of an open while the valve is open, a close while it's closed, and a valve that never
closes. You're also warned of these:

| Word | What it's about | Its time |
|-|-|-|
| missing | each stretch of more than 24 hours in which the valve is counted as closed | the stretch's start |
| missing | logs with samples but no valve event, however short they are | their first event |
| unlikely | each row whose printed cycles are below 1.00 or above 20.00, whether it's listed or not | the row's start |
| stuck | each stretch of more than 24 hours in which the valve is counted as open, even if it never closes | the stretch's start |

A stretch may begin at the first event, or end at the last. Events that leave the valve as it was don't
end it. Each kind of warning is one line on standard error, with its first time in UTC and a count of the
others. None changes a figure or the exit code.

**The logs can't show what really happened, so smaller slips go unnoticed.** A gap of 24 hours or less in
the valve's log reads as no blowdown, and a mistyped time that keeps the valve open for 24 hours or less
reads as real blowdown. A faulty probe is believed if its row's cycles come to between 1.00 and 20.00, or
if the row has none. With `--by`, it's the day's or shift's cycles that count, so good readings can hide a
bad one. And a valve that really was closed or open for days gets its warning too.

## Columns
| Column | What it is | It's empty if |
|-|-|-|
| `hour` | the hour's start, in UTC | |
| `open_s` | the seconds that the valve was open | |
| `blowdown_l` | the open time × the flow, to the nearest 0.1 litre | |
| `makeup_us`, `basin_us` | the mean of that probe's readings in the row | it gave none |
| `cycles` | `basin_us` ÷ `makeup_us`, rounded down | either is empty |
| `makeup_l` | the blowdown × that ratio, rounded up, and at least the blowdown | there are no cycles, or no blowdown |
| `evaporation_l` | makeup − blowdown | makeup is empty |

Makeup and evaporation are estimates, which assume that the basin is steady and that minerals leave
only through the valve. The first and last rows aren't scaled up for the part that the logs don't cover.

## Cubic metres
`--units m3` gives the volumes in cubic metres, for hours, days and shifts alike. `--units l` is the
default, and if it's given twice, the last one counts. `--flow` stays in litres a minute.

    $ out/blowdown --flow 40 examples/*.csv --units m3 --where 'cycles < 3 and blowdown_m3 > 0.4'
    hour                  open_s  makeup_m3  blowdown_m3  evaporation_m3  makeup_us  basin_us  cycles
    2027-01-05T07:00:00Z     720      1.393        0.480           0.913     410.00   1190.00    2.90
    2027-01-05T08:00:00Z    1230      1.802        0.820           0.982     405.00    890.00    2.19
    2 of 6 hours listed: makeup 3.195 m3, blowdown 1.300 m3, evaporation 1.895 m3.
    The search skipped 2 hours with no cycles.

These columns replace the three in litres, for `--where` and `--sort` too. The others don't change.

| Column | What it is | It's empty if |
|-|-|-|
| `blowdown_m3` | `blowdown_l` ÷ 1,000, to the nearest 0.001. A half goes up | |
| `makeup_m3` | `makeup_l` ÷ 1,000 in the same way, but at least `cycles` × `blowdown_m3` | `makeup_l` is, or the blowdown is 0.000 |
| `evaporation_m3` | makeup − blowdown | makeup is empty |

**Makeup is sometimes above the nearest figure,** because a row's cycles are never more than its makeup
÷ blowdown. At 3.00 cycles, 739.5 and 246.5 litres would be 0.740 and 0.247, whose ratio is only 2.996, so
the makeup is 0.741. Each total is the sum of its printed column, so it can differ from the litres' total
÷ 1,000.

## Days and shifts
If makeup is tested once a day and the basin once a shift, few hours have both readings. `--by day`
gives a row for each day, from midnight, and `--by` with start times gives one for each shift.

    $ out/blowdown --flow 40 examples/*.csv --by 02:00,10:00,18:00 --zone Europe/Berlin
    start                      shift  span_s  open_s  makeup_l  blowdown_l  evaporation_l  makeup_us  basin_us  cycles
    2027-01-05T02:00:00+01:00      1   10800    2250    5259.3      1500.0         3759.3     405.00   1420.00    3.50
    2027-01-05T10:00:00+01:00      2    7200     660    2871.0       440.0         2431.0     400.00   2610.00    6.52
    2 of 2 shifts listed: makeup 8130.3 l, blowdown 1940.0 l, evaporation 6190.3 l.

`--by` takes 1 to 24 different start times, as HH:MM, in any order. A shift runs until the next one
begins. `--zone` is the plant's clock, by its IANA name, and needs `--by`. The default is UTC, whatever
the machine's zone is. If either is given twice, the last one counts. These columns replace `hour`:

| Column | What it is |
|-|-|
| `start` | when the row begins, on the plant's clock, with that moment's offset |
| `shift` | its start time's place in your list, from 1. `--by day` has no such column |
| `span_s` | how many of its seconds lie between the first and last events. Nothing is scaled up |

A row is worked out just as an hour is, from its own open time and all of its own readings. It isn't a
sum of hours, so **its totals can differ from the hourly ones**: makeup and evaporation by a lot, and
blowdown by its rounding. The open seconds always add up to the same. An event exactly on a boundary
belongs to the later row. Warnings, messages and the limit on the span stay in UTC.

When the clocks change, a row begins at the first moment that the clock shows its date and start time,
or later. So a skipped start time begins at the jump, and a repeated one at its first showing. A day or
shift that's left with no length has no row.

The zones' rules come from the copy of IANA's tz database that Stet builds into the program, now release
2026f, and not from the machine. If your country changes its rules after that, the program has to be
built again with a newer copy, or it will use the old ones with no warning.

## Conditions and order
`--where` and `--sort` take the columns of the table that's printed, and refuse any other.

`--where` takes `=`, `!=`, `<`, `<=`, `>`, `>=` and `in (…)`, with `and`, `or`, `not` and parentheses.

    --where 'hour >= 2027-01-05T07:00:00Z and (cycles < 2.5 or cycles > 6)'
    --where 'cycles = null'
    --by day --where 'start = 2027-01-05'

`hour` and `start` compare with times and dates, and an `in` may mix the two. A time is compared with the
moment that the row begins. A date is compared with the date that's printed in the row, so
`hour <= 2027-01-31` includes all of that day, and `start = 2027-01-05` lists every shift that begins on
that date, including the night shift. Hours are printed in UTC, so their dates are UTC's.

A row with no cycles matches no condition that compares cycles, even under `not`, `!=` or `or`. If any
`--where` compares cycles and any row has none, the summary ends by saying how many rows were skipped,
even if nothing is listed. It counts every row with no cycles, whatever else the conditions say.

A comparison with any other empty figure is unknown, so only the rest of the condition can list that
row. Use `= null` to find empty figures.

`--sort` takes columns, with `-` for descending, as in `--sort -cycles,open_s`. Empty figures go last,
and ties stay in time order.

## What's proved
The proofs start once the logs and the options have been read, and end at the table's text. They take
Stet's libraries and the zones' rules on trust, and say nothing of a run that panics, is killed or runs
out of memory.

**The rows,** whether they're hours, days or shifts
- Every log that's named is read, and each event that was found in it is used. It's only tested that
  joining the logs adds no event, and keeps the number of opens and closes at each moment.
- The order of the events changes neither the rows nor the warnings. Nor does a second copy of all the
  events in any stretch of time.
- Every hour, day or shift from the first event's to the last event's is there once, in time order, and
  every moment between those events lies in just one row.
- In any zone, a day or shift begins at the first moment that the clock shows its start time or later,
  and ends when the next start time begins. None is empty. Its offset, `shift` and `span_s` are what the
  table of columns says.
- A row's open time is the time in it that the valve was open, to the microsecond. The valve is open from
  an open until the next close, or else the last event. Events at one moment count together, as under Logs.
- An open interval that spans rows is split among them exactly, so the days' or shifts' open time adds up
  to just what the hours' does.
- You're warned of an open while the valve is open, a close while it's closed, and a valve that never
  closes. That's only tested, apart from a proof that the opens, closes, intervals and warnings tally.
- A "missing", "unlikely" or "stuck" warning is raised just where the table of warnings says, once for
  each, and in time order. That its line gives the first time and counts the others is only tested.
- A row's conductivities are the means of its own readings, with a repeated sample counted once. Its
  blowdown, cycles, makeup and evaporation are what the table of columns says, rounding included, and
  are empty just when it says. No volume is negative.
- A row with cycles and a blowdown above 0 has a makeup, and its cycles are at most makeup ÷ blowdown,
  as they're printed.
- Logs are refused for their span just when it's more than 200,000 hours. No more hours than that are
  ever built, even on the way to a refusal.
- No figure is refused as too large if the flow and the readings are at most a million, and the zone stays
  within a day of UTC. Beyond that, whether each figure fits in about 19 digits is checked on every run.

**Cubic metres**
- The three volumes are what their table of columns says, rounding included, and are empty just when it
  says. None is negative.
- Where a row has a `makeup_m3`, its cycles are at most that ÷ `blowdown_m3`, as they're printed.
- Makeup is only above the nearest figure where 0.001 less would break that rule. It's then over
  `makeup_l` by less than 1 + cycles ÷ 2 litres, so by less than 4 litres at 6.00 cycles. That's for each
  row, and it adds up in a total.
- The unit changes only those three columns. The rows and their warnings are worked out without it.

**The listing**
- If any `--where` compares cycles, however deep inside it, no row without them is printed. The count
  of skipped rows is then all the rows without them, and otherwise 0. That the summary prints it is only
  tested.
- A condition that's one comparison with a date, by `=`, `<`, `<=`, `>` or `>=` and on either side, matches
  just the rows whose start falls on a date that fits, at the row's own offset. So `<`, `=` and `>` share out
  the rows, each to just one.
- The listed rows are just those that every `--where` matches, each once. Apart from the rules above,
  which rows a condition matches is only tested.
- They're in the order of the sort keys, with empty figures last and ties in time order.

**What's printed**
- A run that succeeds prints the headings and one line for each listed row, in order, and nothing else
  on standard output. There's no table if a log, `--by`, `--zone`, a condition or a sort order was
  refused, or a log couldn't be read. Apart from `--help`, the exit code is 0 only after a whole table.
- Once the rows are rebuilt, their warnings are printed, even if the table is cut short. There are as
  many lines as kinds of warning. What each line says is only tested.
- Each cell fits its column, and is empty just when its figure is.
- Volumes, conductivities, cycles and `shift` are printed with nothing rounded away. So are `open_s` and
  `span_s`, though dropping their trailing zeros is only tested.
- A printed time is the row's exact start, for a whole second in the years 0 to 9999 and an offset of whole
  minutes under a day. That it's shown with the plant's offset is only tested.
- The totals are of the listed rows. One below 100 trillion litres, or 100 billion cubic metres, is the
  exact sum of its column, and any other is marked "about". That the summary prints them, each with the
  right name and unit, is only tested.

## What's only tested
- Reading the logs: their CSV, times and numbers, and refusing bad lines.
- Reading the text of `--flow`, `--by`, `--zone`, `--units`, `--where` and `--sort`.
- Which rows a condition matches, apart from the rules above about cycles and a single date.
- Which columns each kind of table has.
- The summary's wording, and its counts apart from the skipped rows.
- What each warning's line says, error messages and which exit code a failure has.

Besides examples, the tests compare all that a run prints with a plain model, on generated logs, sort
orders, conditions and shifts, in both units. Those logs span up to four hours, some on a night when the
clocks change. A year of logs goes through the built program, and so does the longest span, by hour in
both units and by shift. Logs that run for days are generated for the warnings about long stretches.
Logs are also generated in many layouts, shuffled, overlapped, and with bad rows and stray quotes.
