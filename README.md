# Blowdown Log Search

Rebuilds a cooling tower's hourly makeup, blowdown, evaporation and cycles of concentration from its
valve and conductivity logs, and lists the hours that match your condition.

Build it with `stet release -o out/blowdown`. Then:

    $ out/blowdown --flow 40 examples/*.csv --where 'cycles < 3 and blowdown_l > 400' --sort -blowdown_l
    hour                  open_s  makeup_l  blowdown_l  evaporation_l  makeup_us  basin_us  cycles
    2027-01-05T08:00:00Z    1230    1802.0       820.0          982.0     405.00    890.00    2.19
    2027-01-05T07:00:00Z     720    1393.2       480.0          913.2     410.00   1190.00    2.90
    2 of 6 hours listed: makeup 3195.2 l, blowdown 1300.0 l, evaporation 1895.2 l.

`--flow` is the litres a minute that pass through the open valve. The totals and any warnings go to
standard error. The exit code is 0 even if nothing matches, 1 for a bad log, 2 for a bad option or a
file that can't be read, 3 if the output was lost, and 141 if its reader stopped early, as `head` does.
A table that's cut short still gets its warnings, but no totals.

## Logs
Name any number of CSV files, or none to read standard input. The files and their lines may be in any
order. A time needs `Z` or an offset, and conductivity is in µS/cm.

    time,source,value
    2027-01-05T08:00:00Z,makeup,405
    2027-01-05T08:00:00Z,basin,890
    2027-01-05T08:10:00Z,valve,open
    2027-01-05T10:20:30+02:00,valve,close

The valve's events at one moment count together, whichever logs they're in. More opens than closes are
one open, more closes than opens are one close, and as many of each leave the valve as it was. Two
times are one moment if they agree to the microsecond, however their offsets are written.

Logs may overlap. Samples count once if they have the same probe, the same moment and the same reading
once it's rounded to 0.01, whether they're in one log or several. A logger that really takes two equal
samples in one tick of its clock can't be told from an overlap, so those count once too.

All the logs together may span at most 200,000 hours, which is nearly 23 years, from the first event's
hour to the last event's inclusive. More is refused with exit code 1, whatever `--where` says, and the
message gives the earliest and latest times. A wrong date inside that limit can't be recognized.

A last line with no line ending is trusted, with no warning. So beware of a log that's still being
written, which may end in a cut figure, such as `12` for `1200`.

## Columns
| Column | What it is | It's empty if |
|-|-|-|
| `hour` | the hour's start, in UTC | |
| `open_s` | the seconds that the valve was open | |
| `blowdown_l` | the open time × the flow, to the nearest 0.1 litre | |
| `makeup_us`, `basin_us` | the mean of that probe's readings in the hour | it gave none |
| `cycles` | `basin_us` ÷ `makeup_us`, rounded down | either is empty |
| `makeup_l` | the blowdown × that ratio, rounded up, and at least the blowdown | there are no cycles, or no blowdown |
| `evaporation_l` | makeup − blowdown | makeup is empty |

Makeup and evaporation are estimates, which assume that the basin is steady and that minerals leave
only through the valve.

## Conditions and order
`--where` takes `=`, `!=`, `<`, `<=`, `>`, `>=` and `in (…)`, with `and`, `or`, `not` and parentheses.

    --where 'hour >= 2027-01-05T07:00:00Z and (cycles < 2.5 or cycles > 6)'
    --where 'cycles = null'

An hour with no cycles matches no condition that compares cycles, even under `not`, `!=` or `or`. A
comparison with any other empty figure is unknown, so only the rest of the condition can list that
hour. Use `= null` to find empty figures.

`--sort` takes columns, with `-` for descending, as in `--sort -cycles,open_s`. Empty figures go last,
and ties stay in time order.

## What's proved
The proofs start from each log's events, the conditions and the sort keys once they've been read, and end
at the table's text. They take Stet's libraries on trust, and say nothing of a run that panics, is killed
or runs out of memory.

**The hours**
- Every log that's named is read, and each event that was found in it is used. That joining the logs
  keeps the number of opens and closes at a moment is only tested.
- The order of the events changes neither the hours nor the oddities that are noted for a warning. Nor
  does a second copy of all the events in any stretch of time.
- Every hour from the first event to the last is there once, in time order.
- An hour's open time counts just those microseconds, up to the last event, that follow a moment with
  more opens than closes, with no moment since that has more closes than opens. An interval that spans
  hours is split among them exactly.
- The numbers of those two kinds of moment tally with those of the intervals and of the oddities that
  are noted for a warning.
- An hour's conductivities are the means of its own readings, with a repeated sample counted once. Its
  blowdown, cycles, makeup and evaporation are what the table of columns says, rounding included, and
  are empty just when it says. No volume is negative.
- Where an hour has both cycles and blowdown, it has a makeup, and its cycles are at most makeup ÷
  blowdown. That's also proved of the three cells' text.
- Logs are refused for their span just when it's more than 200,000 hours. No more hours than that are
  ever built, even on the way to a refusal.
- Within that span, events are never refused if the flow and the readings are at most a million. Beyond
  that, whether each figure fits in about 19 digits is checked on every run.

**The listing**
- If any `--where` compares cycles, however deep inside it, no hour without them is printed.
- The listed hours are just those that every `--where` matches, each once. Apart from the rule above,
  which hours a condition matches is only tested.
- They're in the order of the sort keys, with empty figures last and ties in time order.

**What's printed**
- A run that succeeds prints the headings and one row for each listed hour, in order, and nothing else
  on standard output. There's no table if a log, a condition or a sort order was refused, or a log
  couldn't be read. Apart from `--help`, the exit code is 0 only after a whole table.
- Once the hours are rebuilt, their warnings are printed, even if the table is cut short. There are as
  many lines as kinds of oddity in the valve's log. What each line says is only tested.
- Each cell fits its column, and is empty just when its figure is. Volumes, conductivities, cycles and
  times in the years 0 to 9999 read back exactly. `open_s` is the exact figure with its trailing zeros
  dropped. Dropping them is only tested.
- The totals that are worked out are of the listed hours. One below 100 trillion litres is exact, and
  a larger one is marked "about". Putting them into the summary's sentence is only tested.

## What's only tested
- Reading the logs: their CSV, times and numbers, and refusing bad lines.
- Reading the text of `--where` and `--sort`, and the rest of what a condition means.
- The summary's wording and counts, the warnings' times and wording, error messages and which exit code
  a failure has.

Besides examples, the tests compare all that a run prints with a plain model, on generated logs, sort
orders and conditions. Those logs span up to four hours. A year of logs goes through the built program,
and so does the longest span. Logs are also generated in many layouts, shuffled, overlapped, and with
bad rows and stray quotes.
