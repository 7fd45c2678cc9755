# Reviews

## 2027-01-07, at eeb9dc3
**No bug found.**

### What was tried
All of it went through the built program.
- The 24 given cases, which pass.
- 20,000 random runs against a separate model in exact fractions: hours, days and shifts around clock
  changes in any zone, both units, conditions, sort orders, totals and the number of warnings. All but 120
  agree. Those are dated 2027 or later in Morocco, Western Sahara, Moldova, Cuba and parts of Canada, and
  appear to come from the zones' rules: the model had tz release 2025b, and the program has 2026f. There
  was no second copy of 2026f to confirm that with.
- About 100 odd conditions and options, nesting on either side of 100, and where "about" begins in m3.
- Odd logs: stray quotes, notes that look like events, joined files, byte-order marks, lone CRs, NULs,
  huge exponents, the years 0 and 9999, links, pipes, the same log twice and the program's own table.
- Size: 7.2 million lines over 200,000 hours take 4 s and 812 MB, and 8,000 files take 0.3 s. An `in`
  with 1,000 values over 200,000 rows takes 5 s.

### For the owner to decide
Each of these follows README.md or NOTES.md, but could mislead an operator. Times are on 2027-01-05 in
UTC, with `--flow 40` unless another is given.

1. **`makeup_m3` isn't always the nearest figure, as the ticket asks.** This is the open question in
   NOTES.md. The raise only goes up, and matters most where the blowdown is small. With `--flow 30`, readings
   of 400 and 2400, and 45 open seconds in each of 24 hours, makeup totals 3240.0 l but 3.312 m3, which is
   2% more. With one open second, 3.0 l is 0.006 m3. Nothing in the output says that a figure was raised.
2. **A wrong year in an open gives a huge blowdown, with no warning.** An open at 2026-01-05T08:00 and a
   close at 08:10 a year later total 21,024,400.0 l. Should an open of many days get a warning?
3. **A cut last line is trusted.** Makeup 400 and then `basin,12` with no line ending, cut from 1200,
   give 0.03 cycles in place of 3.00, with no warning.
4. **Two towers in one log are averaged,** since other columns are ignored. With a `tower` column, makeup
   400 and basins of 800 for A and 2400 for B give one row of 4.00 cycles, with no warning.
5. **A date is one moment, and not the whole day.** On examples/,
   `hour >= 2027-01-05 and hour <= 2027-01-05` lists none of that day's 6 hours. Nor does
   `start = 2027-01-05` list its shift, with `--by 06:00,14:00`. A month's total that ends in `<=` its
   last date leaves out nearly all of that day.
6. **`or` doesn't bring back a row with no cycles,** as SPEC.md asks. On examples/,
   `cycles < 3 or blowdown_l > 400` leaves out 09:00, which has 440.0 l. `cycles = null or cycles < 3` lists
   no row with empty cycles. The summary doesn't say that rows were left out for that reason.
7. **An overlap that ends partway through a moment changes the open time.** One log has open 08:00, close
   08:10, open 08:10 and close 08:20, which is 800.0 l. Adding a copy of just its first two lines makes that
   400.0 l. There's a warning, of a close with no open.
8. **Stray quotes can hide a line that's itself bad.** If two lines in a row have `"` for their note, and
   the second is `2027-01-05T08:10:00,valve,close,"` with no offset, it's taken as part of the first one's
   note and isn't reported. The same goes for a misspelled source.
