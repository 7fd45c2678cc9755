# Reviews

## 2027-01-07, at eeb9dc3
**No bug found.**

### What was tried
All of it went through the built program.
- The 24 given cases, which pass.
- 20,000 random runs against a separate model in exact fractions: hours, days and shifts around clock
  changes in any zone, both units, conditions, sort orders, totals and the number of warnings. All but 120
  agree. Those are dated 2027 or later in Morocco, Western Sahara, Moldova, Cuba and parts of Canada, and
  appear to come from the zones' rules: the model had tz release 2025b, and the program has 2026f. There
  was no second copy of 2026f to confirm that with.
- About 100 odd conditions and options, nesting on either side of 100, and where "about" begins in m3.
- Odd logs: stray quotes, notes that look like events, joined files, byte-order marks, lone CRs, NULs,
  huge exponents, the years 0 and 9999, links, pipes, the same log twice and the program's own table.
- Size: 7.2 million lines over 200,000 hours take 4 s and 812 MB, and 8,000 files take 0.3 s. An `in`
  with 1,000 values over 200,000 rows takes 5 s.

### For the owner to decide
Each of these follows README.md or NOTES.md, but could mislead an operator. Times are on 2027-01-05 in
UTC, with `--flow 40` unless another is given.

1. **`makeup_m3` isn't always the nearest figure, as the ticket asks.** This is the open question in
   NOTES.md. The raise only goes up, and matters most where the blowdown is small. With `--flow 30`, readings
   of 400 and 2400, and 45 open seconds in each of 24 hours, makeup totals 3240.0 l but 3.312 m3, which is
   2% more. With one open second, 3.0 l is 0.006 m3. Nothing in the output says that a figure was raised.
2. **A wrong year in an open gives a huge blowdown, with no warning.** An open at 2026-01-05T08:00 and a
   close at 08:10 a year later total 21,024,400.0 l. Should an open of many days get a warning?
3. **A cut last line is trusted.** Makeup 400 and then `basin,12` with no line ending, cut from 1200,
   give 0.03 cycles in place of 3.00, with no warning.
4. **Two towers in one log are averaged,** since other columns are ignored. With a `tower` column, makeup
   400 and basins of 800 for A and 2400 for B give one row of 4.00 cycles, with no warning.
5. **A date is one moment, and not the whole day.** On examples/,
   `hour >= 2027-01-05 and hour <= 2027-01-05` lists none of that day's 6 hours. Nor does
   `start = 2027-01-05` list its shift, with `--by 06:00,14:00`. A month's total that ends in `<=` its
   last date leaves out nearly all of that day.
6. **`or` doesn't bring back a row with no cycles,** as SPEC.md asks. On examples/,
   `cycles < 3 or blowdown_l > 400` leaves out 09:00, which has 440.0 l. `cycles = null or cycles < 3` lists
   no row with empty cycles. The summary doesn't say that rows were left out for that reason.
7. **An overlap that ends partway through a moment changes the open time.** One log has open 08:00, close
   08:10, open 08:10 and close 08:20, which is 800.0 l. Adding a copy of just its first two lines makes that
   400.0 l. There's a warning, of a close with no open.
8. **Stray quotes can hide a line that's itself bad.** If two lines in a row have `"` for their note, and
   the second is `2027-01-05T08:10:00,valve,close,"` with no offset, it's taken as part of the first one's
   note and isn't reported. The same goes for a misspelled source.

## 2027-01-07, second review, at 90caea8
**No bug found.**

### What was tried
All of it went through the built program, and was aimed where the first review hadn't looked.
- The first review's 120 differences. This time a separate model was given the program's own copy of the
  zones' rules. It agrees on every row's start, shift and seconds in all 598 zones, by day and by shift,
  from 1970 to 2058, around 2100 and in the 9990s: 97 million rows. From 2026 to 2029, tz 2025b and 2026f
  differ in just the countries that the first review names, which bears out its explanation.
- 200,000 small logs, most with characters put in, taken out or cut off, against a separate reader. Both
  refuse the same 154,926, and the rest give just what a clean copy of their events gives.
- About 130 odd conditions, sort orders and options. Logs in UTF-16, in gzip or with semicolons are refused.
- Streams that are closed, slow, non-blocking, a terminal or over a size limit, signals while reading and
  writing, and a file name that isn't UTF-8. No lost table gave exit code 0.
- Size: a year of readings every second (63 million lines, 2 GB) takes 20 s and 7 GB of memory, and a
  4.5 GB log with wide notes takes 9 s and 13 GB. Millions of quotes, spaces, columns, repeated opens or
  samples at one moment take about a second.
- README.md's build command on a clean checkout, and its three sample tables, which match.

### For the owner to decide
These are in addition to the eight above. Each follows README.md or NOTES.md, and gets no warning. Times
are on 2027-01-05 in UTC, with `--flow 40`, unless others are given.

9. **A missing valve log reads as no blowdown.** examples/conductivity.csv alone gives 0.0 l in all 6 hours,
   so a search for wasted water finds nothing. So does `cat valve.csv | blowdown --flow 40 conductivity.csv`,
   since standard input isn't read once a file is named. Likewise, if the logs have nothing between 5 and
   8 January, the two days between show 0.0 l and a `span_s` of 86400. Should logs with no valve event, or
   a long silence, get a warning?
10. **A faulty probe's reading is believed, unless it rounds to 0.** With 10 open minutes, readings of 400
    and 1200 give 1200.0 l of makeup. A dry makeup probe that reads 0.3 gives 1,600,000.0 l, and a second
    basin sample with the fault code 65535 gives 33,367.5 l. A basin logged in mS/cm, as 1.2, gives 0.00
    cycles and no evaporation.
11. **Days and dates are UTC's, even if every line of the log has the plant's offset.** For an open at
    06:00+10:00 and a close at 06:10+10:00, `hour >= 2027-01-05 and hour < 2027-01-06` lists nothing, and
    `--by day` puts the 400.0 l on 4 January. `--zone` mends the days, but it's refused for hours, where
    the condition needs whole times with their offsets.
12. **A valve pulse that's shorter than the logger's tick counts as nothing.** If times are cut to the
    minute, an open and a close at 08:00 and another pair at 08:30 give 0.0 l, though each could have been
    nearly 40 l. Nothing says that any events cancelled out.
