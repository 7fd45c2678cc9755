# Blowdown Log Search

Rebuilds a cooling tower's hourly makeup, blowdown, evaporation and cycles of concentration from its
valve and conductivity logs, and lists the hours that match your condition.

Build it with `stet release -o out/blowdown`. Then:

    $ out/blowdown --flow 40 examples/*.csv --where 'cycles < 3 and blowdown_l > 400' --sort -blowdown_l
    hour                  open_s  makeup_l  blowdown_l  evaporation_l  makeup_us  basin_us  cycles
    2027-01-05T08:00:00Z    1230    1802.0       820.0          982.0     405.00    890.00    2.19
    2027-01-05T07:00:00Z     720    1393.2       480.0          913.2     410.00   1190.00    2.90
    2 of 6 hours listed: makeup 3195.2 l, blowdown 1300.0 l, evaporation 1895.2 l.

`--flow` is the litres a minute that pass through the open valve. The totals and any warnings go to
standard error. The exit code is 0 even if nothing matches, 1 for a bad log, 2 for a bad option or a
file that can't be read, and 3 if the output was lost.

## Logs
Name any number of CSV files, or none to read standard input. Their lines may be in any order. A time
needs `Z` or an offset, and conductivity is in µS/cm.

    time,source,value
    2027-01-05T08:00:00Z,makeup,405
    2027-01-05T08:00:00Z,basin,890
    2027-01-05T08:10:00Z,valve,open
    2027-01-05T10:20:30+02:00,valve,close

## Columns
| Column | What it is | It's empty if |
|-|-|-|
| `hour` | the hour's start, in UTC | |
| `open_s` | the seconds that the valve was open | |
| `blowdown_l` | the open time × the flow, to the nearest 0.1 litre | |
| `makeup_us`, `basin_us` | the mean of that probe's readings in the hour | it gave none |
| `cycles` | `basin_us` ÷ `makeup_us`, rounded down | either is empty |
| `makeup_l` | the blowdown × that ratio, rounded up, and at least the blowdown | there are no cycles, or no blowdown |
| `evaporation_l` | makeup − blowdown | makeup is empty |

Makeup and evaporation are estimates, which assume that the basin is steady and that minerals leave
only through the valve.

## Conditions and order
`--where` takes `=`, `!=`, `<`, `<=`, `>`, `>=` and `in (…)`, with `and`, `or`, `not` and parentheses.

    --where 'hour >= 2027-01-05T07:00:00Z and (cycles < 2.5 or cycles > 6)'
    --where 'cycles = null'

An hour with no cycles matches no condition that compares cycles, even under `not`, `!=` or `or`. A
comparison with any other empty figure is unknown, so only the rest of the condition can list that
hour. Use `= null` to find empty figures.

`--sort` takes columns, with `-` for descending, as in `--sort -cycles,open_s`. Empty figures go last,
and ties stay in time order.

## What's proved
Whenever the hours are rebuilt:
- Every hour from the first event to the last is there once, in time order.
- Each hour has exactly the part of the valve's open intervals that lies in it, so the hours add up
  to the intervals. Pairing opens with closes is only tested, apart from intervals never overlapping.
- Where an hour has both cycles and blowdown, it has a makeup, and its cycles are at most makeup ÷
  blowdown, after rounding. Makeup is blowdown plus evaporation, and no volume is negative.
- An hour has cycles just when both probes gave a reading in it.
- A condition that's found to compare cycles never matches an hour without them. Finding that it
  compares them is only tested.
- Sorting never loses or repeats an hour. The order itself is only tested.

Reading the logs, the sizes of the figures, the rest of what a condition means, the totals and the
printing are only tested: by examples, against a second-by-second model, and on a year of logs. That a
figure fits in 18 digits is checked on every run.
