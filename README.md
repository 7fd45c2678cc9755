# Blowdown Log Search

This command searches a cooling tower's logs for the hours in which it wasted water, or let its minerals
build up.

A tower cools by evaporating water, which leaves that water's minerals behind in the basin.
- **Blowdown** is the water that's drained from the basin through a valve, to carry those minerals away.
- **Makeup** is the fresh water that replaces both the blowdown and the evaporation.
- **Cycles** of concentration say how many times more concentrated the basin is than the makeup. They're
  measured by comparing the conductivity of the two.

Low cycles with a lot of blowdown mean that good water went down the drain. High cycles mean that minerals
built up, which can leave scale. The command works out these figures for each hour, from the valve's opens
and closes and from the conductivity samples, and lists the hours that match your condition.

An hour only has cycles if both the makeup and the basin were sampled in it. **So if your tower is sampled
by hand, add `--by day`,** which gives a row for each day instead.

## A first search
Build the program with `stet release -o out/blowdown`, in this folder. This search of the logs in examples/
then finds the hours that wasted water, and puts the largest blowdown first. `--flow` is always needed,
and gives the litres a minute that pass through the open valve.

    $ out/blowdown --flow 40 examples/*.csv --where 'cycles < 3 and blowdown_l > 400' --sort -blowdown_l
    hour                  open_s  makeup_l  blowdown_l  evaporation_l  makeup_us  basin_us  cycles
    2027-01-05T08:00:00Z    1230    1802.0       820.0          982.0     405.00    890.00    2.19
    2027-01-05T07:00:00Z     720    1393.2       480.0          913.2     410.00   1190.00    2.90
    2 of 6 hours listed: makeup 3195.2 l, blowdown 1300.0 l, evaporation 1895.2 l.
    The search skipped 2 hours with no cycles.

The first row says that in the hour from 08:00 UTC, the valve was open for 1,230 seconds and drained 820
litres, though the basin was only 2.19 times as concentrated as the makeup. From that, the program
estimates that the tower took in 1,802 litres, of which 982 evaporated. The line after the table adds up the
two rows. The last line says that two other hours lacked a sample, so the search couldn't judge them.
Leave out `--where` to see all six hours.

The table goes to standard output, and the totals and any warnings go to standard error. The exit code is 0
even if nothing matches, 1 for a bad log, 2 for a bad option or a file that can't be read, 3 if the output
was lost, and 141 if its reader stopped early, as `head` does. A table that's cut short still gets its
warnings, but no totals.

## Logs
Name any number of CSV files, or none to read standard input. The files and their lines may be in any
order. Each line is an event of the valve, or a sample from the makeup's probe or the basin's. A time needs
`Z` or an offset, and conductivity is in µS/cm.

    time,source,value
    2027-01-05T08:00:00Z,makeup,405
    2027-01-05T08:00:00Z,basin,890
    2027-01-05T08:10:00Z,valve,open
    2027-01-05T10:20:30+02:00,valve,close

The valve is closed until its first open, and is then open until the next close, or else until the last
event in any log. An open while it's open, or a close while it's closed, changes nothing.

The valve's events at one moment count together, whichever logs they're in. More opens than closes are
one open, more closes than opens are one close, and as many of each leave the valve as it was. Two
times are one moment if they agree to the microsecond, however their offsets are written.

Logs may overlap. Samples count once if they have the same probe, the same moment and the same reading
once it's rounded to 0.01, whether they're in one log or several. A logger that really takes two equal
samples in one tick of its clock can't be told from an overlap, so those count once too.

All the logs together may span at most 200,000 hours, which is nearly 23 years, from the first event's
hour to the last event's inclusive. More is refused with exit code 1, whatever `--where` says, and the
message gives the earliest and latest times. A wrong date inside that limit isn't refused, though it may
bring one of the warnings below.

### Limits to beware of
- All the logs are taken to be of one tower, since any other column is ignored. Two towers' readings
  would be averaged, with no warning.
- Standard input isn't read once a file is named.
- A valve pulse that's shorter than the logger's tick can count as nothing, since its open and its close
  then fall at one moment.
- A copy that ends partway through one moment's valve events can change the open time, since it can
  change whether that moment has more opens or more closes. So cut an export between two moments.
- Stray quotes can hide a line whose own time or source is bad. It's then taken for part of a quoted
  cell, and isn't reported.
- A last line with no line ending is trusted, with no warning. So a log that's still being written may end
  in a cut figure, such as `12` for `1200`.
- A run needs memory of about three to four times the logs' size.

## Warnings
You're warned of an open while the valve is open, a close while it's closed, and a valve that never
closes. You're also warned of these:

| Word | What it's about | Its time |
|-|-|-|
| missing | each stretch of more than 24 hours in which the valve is counted as closed | the stretch's start |
| missing | logs with samples but no valve event, however short they are | their first event |
| unlikely | each row whose printed cycles are below 1.00 or above 20.00, whether it's listed or not | the row's start |
| stuck | each stretch of more than 24 hours in which the valve is counted as open, even if it never closes | the stretch's start |

A stretch may begin at the first event, or end at the last. Events that leave the valve as it was don't
end it. Each kind of warning is one line on standard error, with its first time in UTC and a count of the
others. None changes a figure or the exit code.

**The logs can't show what really happened, so smaller slips go unnoticed.** A gap of 24 hours or less in
the valve's log reads as no blowdown, and a mistyped time that keeps the valve open for 24 hours or less
reads as real blowdown. A faulty probe is believed if its row's cycles come to between 1.00 and 20.00, or
if the row has none. With `--by`, it's the day's or shift's cycles that count, so good readings can hide a
bad one. And a valve that really was closed or open for days gets its warning too.

## Columns
| Column | What it is | It's empty if |
|-|-|-|
| `hour` | the hour's start, in UTC | |
| `open_s` | the seconds that the valve was open | |
| `blowdown_l` | the open time × the flow, to the nearest 0.1 litre | |
| `makeup_us`, `basin_us` | the mean of that probe's readings in the row | it gave none |
| `cycles` | `basin_us` ÷ `makeup_us`, rounded down | either is empty |
| `makeup_l` | the blowdown × that ratio, rounded up, and at least the blowdown | there are no cycles, or no blowdown |
| `evaporation_l` | makeup − blowdown | makeup is empty |

Makeup and evaporation are estimates, which assume that the basin is steady and that minerals leave
only through the valve. The first and last rows aren't scaled up for the part that the logs don't cover.

## Cubic metres
`--units m3` gives the volumes in cubic metres, for hours, days and shifts alike. `--units l` is the
default, and if it's given twice, the last one counts. `--flow` stays in litres a minute.

    $ out/blowdown --flow 40 examples/*.csv --units m3 --where 'cycles < 3 and blowdown_m3 > 0.4'
    hour                  open_s  makeup_m3  blowdown_m3  evaporation_m3  makeup_us  basin_us  cycles
    2027-01-05T07:00:00Z     720      1.393        0.480           0.913     410.00   1190.00    2.90
    2027-01-05T08:00:00Z    1230      1.802        0.820           0.982     405.00    890.00    2.19
    2 of 6 hours listed: makeup 3.195 m3, blowdown 1.300 m3, evaporation 1.895 m3.
    The search skipped 2 hours with no cycles.

These columns replace the three in litres, for `--where` and `--sort` too. The others don't change.

| Column | What it is | It's empty if |
|-|-|-|
| `blowdown_m3` | `blowdown_l` ÷ 1,000, to the nearest 0.001. A half goes up | |
| `makeup_m3` | `makeup_l` ÷ 1,000 in the same way, but at least `cycles` × `blowdown_m3` | `makeup_l` is, or the blowdown is 0.000 |
| `evaporation_m3` | makeup − blowdown | makeup is empty |

**Makeup is sometimes above the nearest figure,** because a row's cycles are never more than its makeup
÷ blowdown. At 3.00 cycles, 739.5 and 246.5 litres would be 0.740 and 0.247, whose ratio is only 2.996, so
the makeup is 0.741. Each total is the sum of its printed column, so it can differ from the litres' total
÷ 1,000.

## Days and shifts
If makeup is tested once a day and the basin once a shift, few hours have both readings. `--by day`
gives a row for each day, from midnight, and `--by` with start times gives one for each shift.

    $ out/blowdown --flow 40 examples/*.csv --by 02:00,10:00,18:00 --zone Europe/Berlin
    start                      shift  span_s  open_s  makeup_l  blowdown_l  evaporation_l  makeup_us  basin_us  cycles
    2027-01-05T02:00:00+01:00      1   10800    2250    5259.3      1500.0         3759.3     405.00   1420.00    3.50
    2027-01-05T10:00:00+01:00      2    7200     660    2871.0       440.0         2431.0     400.00   2610.00    6.52
    2 of 2 shifts listed: makeup 8130.3 l, blowdown 1940.0 l, evaporation 6190.3 l.

`--by` takes 1 to 24 different start times, as HH:MM, in any order. A shift runs until the next one
begins. `--zone` is the plant's clock, by its IANA name, and needs `--by`. The default is UTC, whatever
the machine's zone is. If either is given twice, the last one counts. These columns replace `hour`:

| Column | What it is |
|-|-|
| `start` | when the row begins, on the plant's clock, with that moment's offset |
| `shift` | its start time's place in your list, from 1. `--by day` has no such column |
| `span_s` | how many of its seconds lie between the first and last events. Nothing is scaled up |

A row is worked out just as an hour is, from its own open time and all of its own readings. It isn't a
sum of hours, so **its totals can differ from the hourly ones**: makeup and evaporation by a lot, and
blowdown by its rounding. The open seconds always add up to the same. An event exactly on a boundary
belongs to the later row. Warnings, messages and the limit on the span stay in UTC.

When the clocks change, a row begins at the first moment that the clock shows its date and start time,
or later. So a skipped start time begins at the jump, and a repeated one at its first showing. A day or
shift that's left with no length has no row.

The zones' rules come from the copy of IANA's tz database that Stet builds into the program, now release
2026f, and not from the machine. If your country changes its rules after that, the program has to be
built again with a newer copy, or it will use the old ones with no warning.

## Conditions and order
`--where` and `--sort` take the columns of the table that's printed, and refuse any other.

`--where` takes `=`, `!=`, `<`, `<=`, `>`, `>=` and `in (…)`, with `and`, `or`, `not` and parentheses.

    --where 'hour >= 2027-01-05T07:00:00Z and (cycles < 2.5 or cycles > 6)'
    --where 'cycles = null'
    --by day --where 'start = 2027-01-05'

`hour` and `start` compare with times and dates, and an `in` may mix the two. A time is compared with the
moment that the row begins. A date is compared with the date that's printed in the row, so
`hour <= 2027-01-31` includes all of that day, and `start = 2027-01-05` lists every shift that begins on
that date, including the night shift. Hours are printed in UTC, so their dates are UTC's.

A row with no cycles matches no condition that compares cycles, even under `not`, `!=` or `or`. If any
`--where` compares cycles and any row has none, the summary ends by saying how many rows were skipped,
even if nothing is listed. It counts every row with no cycles, whatever else the conditions say.

A comparison with any other empty figure is unknown, so only the rest of the condition can list that
row. Use `= null` to find empty figures.

`--sort` takes columns, with `-` for descending, as in `--sort -cycles,open_s`. Empty figures go last,
and ties stay in time order.

## What's proved
The proofs start once the logs and the options have been read, and end at the table's text. They take
Stet's libraries and the zones' rules on trust, and say nothing of a run that panics, is killed or runs
out of memory. The next section lists what they leave out.

- **The rows.** Every hour, day or shift from the first event's to the last event's is there once, in time
  order. Days and shifts begin and end as described above, in any zone.
- **The events.** Every log that's named is read, and each event that was found in it is used. The order of
  the events changes neither the rows nor the warnings. Nor does a second copy of all the events in a
  stretch of time.
- **The open time.** Each row has just the time in it that the valve was open, to the microsecond. An
  opening that spans rows is split exactly, so days or shifts add up to what the hours do.
- **The figures.** Each is what the tables of columns say, rounding included, and is empty just when they
  say. No volume is negative, and the unit changes only the three volumes.
- **The ratio.** Where a row has a makeup, its cycles are at most makeup ÷ blowdown as they're printed, in
  either unit. `makeup_m3` is raised only as far as that needs, and is then over `makeup_l` by less than
  1 + cycles ÷ 2 litres in each row.
- **The warnings.** "Missing", "unlikely" and "stuck" are raised just where the table of warnings says. As
  many lines are printed as there are kinds of warning in the run, even if the table is cut short.
- **The search.** The listed rows are just those that every `--where` matches, each once, in the order that
  was asked for. If any `--where` compares cycles, every row without them is left out and counted. A
  condition that's one comparison with a date, by `=`, `<`, `<=`, `>` or `>=`, goes by the row's own date.
- **The table.** A run that succeeds has the headings and one line for each listed row on standard output,
  and nothing else. Volumes, conductivities and cycles are printed with nothing rounded away. There's no
  table if a log, a condition, a sort order, `--by` or `--zone` was refused, and apart from `--help` the
  exit code is 0 only after a whole table.
- **The totals.** One below 100 trillion litres is the exact sum of its column, and any other says "about".
- **The limits.** Logs are refused for their span just when it's more than 200,000 hours. No figure is
  refused as too large if the flow and the readings are at most a million, and the zone stays within a day
  of UTC. Beyond that, whether each figure fits in about 19 digits is checked on every run.

## What's only tested
- The logs' CSV, times and numbers are read rightly, and bad lines are refused. Joining the logs adds no
  event, and keeps the number of opens and closes at each moment.
- The options are read rightly from their text, and each kind of table has the right columns.
- A condition matches the right rows, apart from the two proved rules about cycles and a single date.
- An open while the valve is open, a close while it's closed and a valve that never closes are warned of
  at the right times.
- A row's time is written with the plant's offset, and `open_s` and `span_s` without trailing zeros.
- The summary prints the right counts and totals, each with its name and unit. Warnings and error messages
  have the right words, times and counts, and each failure has the right exit code.

Besides examples, the tests compare all that a run prints with a plain model, on generated logs, sort
orders, conditions and shifts, in both units. Those logs span up to four hours, some on a night when the
clocks change. Logs are also generated to run for days, for the warnings about long stretches, and in many
layouts, shuffled, overlapped, and with bad rows and stray quotes. A year of logs goes through the built
program, and so does the longest span.
