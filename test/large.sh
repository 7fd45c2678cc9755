#!/bin/sh
# Runs long logs through the built program, $PROGRAM, and checks the rules on what it prints.
set -eu

# A year of samples, one a minute from each probe. The valve opens for 1,021 seconds in every 2,833.
awk 'function stamp(t,  day, month) {
  day = int(t / 86400)
  for (month = 1; day >= days[month]; month++) day -= days[month]
  return sprintf("2027-%02d-%02dT%02d:%02d:%02dZ", month, day + 1, t / 3600 % 24, t / 60 % 60, t % 60)
}
BEGIN {
  split("31 28 31 30 31 30 31 31 30 31 30 31", days)
  print "time,source,value"
  for (i = 0; i < 11000; i++) {
    print stamp(i * 2833) ",valve,open"
    print stamp(i * 2833 + 1021) ",valve,close"
  }
  for (i = 0; i < 365 * 1440; i++) {
    print stamp(i * 60) ",makeup," 400 + i % 13
    print stamp(i * 60) ",basin," 300 + i % 2477 ".5"
  }
}' > year.csv

"$PROGRAM" --flow 37.3 year.csv > table 2> summary
tail -n +2 table | cut -c 1-20 | LC_ALL=C sort -cu

# Without their points, the figures are whole numbers, so the comparison is exact.
tr -d . < table | awk 'NR > 1 {
  open += $2
  if (NF == 8) { estimated++; if ($8 * $4 > 100 * $3) { print "cycles exceed the ratio: " $0; bad = 1 } }
}
END {
  if (NR - 1 != 8760 || open != 11000 * 1021 || estimated < 8600) {
    print NR - 1 " hours, " open " open seconds, " estimated " estimates"
    bad = 1
  }
  exit bad
}'

# The totals are the sums of the printed columns, in tenths.
expected=$(tr -d . < table | awk 'NR > 1 {
  if (NF == 8) { makeup += $3; blowdown += $4; evaporation += $5 } else blowdown += $3
}
END {
  printf "8,760 of 8,760 hours listed: makeup %.0f l, blowdown %.0f l, evaporation %.0f l", makeup, blowdown, evaporation
}')
test "$(head -n 1 summary | tr -d .)" = "$expected" || { echo "expected $expected"; cat summary; exit 1; }

# A logger whose clock was reset leaves half a million empty hours.
printf 'time,source,value\n1970-01-01T00:00:00Z,basin,900\n2027-01-01T00:00:00Z,basin,900\n' > reset.csv
"$PROGRAM" --flow 40 reset.csv --where 'cycles = null' --sort -hour > table
test "$(wc -l < table)" -eq $((20819 * 24 + 2))
