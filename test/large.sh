#!/bin/sh
# Runs long logs through the built program, $PROGRAM, and checks the rules on what it prints.
set -eu

# A year of samples, one a minute from each probe. The valve opens for 1,021 seconds in every 2,833.
awk 'function stamp(t,  day, month) {
  day = int(t / 86400)
  for (month = 1; day >= days[month]; month++) day -= days[month]
  return sprintf("2027-%02d-%02dT%02d:%02d:%02dZ", month, day + 1, t / 3600 % 24, t / 60 % 60, t % 60)
}
BEGIN {
  split("31 28 31 30 31 30 31 31 30 31 30 31", days)
  print "time,source,value"
  for (i = 0; i < 11000; i++) {
    print stamp(i * 2833) ",valve,open"
    print stamp(i * 2833 + 1021) ",valve,close"
  }
  for (i = 0; i < 365 * 1440; i++) {
    print stamp(i * 60) ",makeup," 400 + i % 13
    print stamp(i * 60) ",basin," 300 + i % 2477 ".5"
  }
}' > year.csv

"$PROGRAM" --flow 37.3 year.csv > table 2> summary
tail -n +2 table | cut -c 1-20 | LC_ALL=C sort -cu

# Without their points, the figures are whole numbers, so the comparison is exact.
tr -d . < table | awk 'NR > 1 {
  open += $2
  if (NF == 8) { estimated++; if ($8 * $4 > 100 * $3) { print "cycles exceed the ratio: " $0; bad = 1 } }
}
END {
  if (NR - 1 != 8760 || open != 11000 * 1021 || estimated < 8600) {
    print NR - 1 " hours, " open " open seconds, " estimated " estimates"
    bad = 1
  }
  exit bad
}'

# Days and shifts keep every open second, and every second from the first event to the last. Lord
# Howe's clocks change by half an hour, at 02:00.
for zone in Europe/Berlin Australia/Lord_Howe; do
  for by in day 22:00,02:15,14:00; do
    "$PROGRAM" --flow 37.3 year.csv --by "$by" --zone "$zone" > rows 2> /dev/null
    tail -n +2 rows | cut -c 1-19 | LC_ALL=C sort -cu
    tr -d . < rows | awk 'NR == 1 { for (i = 1; i <= NF; i++) at[$i] = i; next }
    {
      open += $at["open_s"]
      span += $at["span_s"]
      if ($at["cycles"] * $at["blowdown_l"] > 100 * $at["makeup_l"]) { print "cycles exceed the ratio: " $0; bad = 1 }
    }
    END {
      if (open != 11000 * 1021 || span != 365 * 86400 - 60) { print open " open seconds in " span; bad = 1 }
      exit bad
    }'
  done
done

# The totals are the sums of the printed columns, in tenths.
expected=$(tr -d . < table | awk 'NR > 1 {
  if (NF == 8) { makeup += $3; blowdown += $4; evaporation += $5 } else blowdown += $3
}
END {
  printf "8,760 of 8,760 hours listed: makeup %.0f l, blowdown %.0f l, evaporation %.0f l", makeup, blowdown, evaporation
}')
test "$(head -n 1 summary | tr -d .)" = "$expected" || { echo "expected $expected"; cat summary; exit 1; }

# In cubic metres, only the volumes change. Each is the nearest figure, unless the cycles need more makeup.
"$PROGRAM" --flow 37.3 year.csv --units m3 > cubic 2> cubic_summary
expected=$(paste table cubic | tr -d . | awk 'NR > 1 {
  n = NF / 2
  for (i = 1; i <= n; i++) if ((i <= 2 || i > n - 3) && $i != $(n + i)) bad = $0
  if (n == 8) {
    nearest = int(($3 + 5) / 10)
    if ($12 != int(($4 + 5) / 10) || $13 != $11 - $12 || $16 * $12 > 100 * $11) bad = $0
    if ($11 < nearest || ($11 > nearest && $16 * $12 <= 100 * ($11 - 1))) bad = $0
    raised += $11 > nearest
    makeup += $11; blowdown += $12; evaporation += $13
  } else blowdown += $(n + 3)
}
END {
  if (bad || !raised) { print raised " raised, and this is wrong: " bad > "/dev/stderr"; exit 1 }
  printf "8,760 of 8,760 hours listed: makeup %.0f m3, blowdown %.0f m3, evaporation %.0f m3", makeup, blowdown, evaporation
}')
test "$(head -n 1 cubic_summary | tr -d .)" = "$expected" || { echo "expected $expected"; cat cubic_summary; exit 1; }

# A second export of the whole year, newest first, changes nothing.
{ head -n 1 year.csv; tail -n +2 year.csv | LC_ALL=C sort -r; } > newest_first.csv
"$PROGRAM" --flow 37.3 newest_first.csv year.csv > table_again 2> summary_again
cmp table table_again
cmp summary summary_again

# A wrong date that's just inside the limit leaves nearly 200,000 empty hours.
printf 'time,source,value\n2027-01-05T08:00:00Z,basin,900\n2049-10-29T15:59:59Z,basin,900\n' > longest.csv
"$PROGRAM" --flow 40 longest.csv --where 'cycles = null' --sort -hour > table
test "$(wc -l < table)" -eq 200001
"$PROGRAM" --flow 40 longest.csv --units m3 --where 'blowdown_m3 = 0' --sort -makeup_m3 > table
test "$(wc -l < table)" -eq 200001

# With the most shifts it has more rows than that, since each hour is cut in two.
"$PROGRAM" --flow 40 longest.csv --by "$(seq -s , -f '%02g:30' 0 23)" --zone Asia/Tokyo --sort -shift > table
test "$(wc -l < table)" -eq 200002

# Dates list whole days in it, and a search of cycles says that it passed over every hour.
"$PROGRAM" --flow 40 longest.csv --where 'hour >= 2030-01-01 and hour <= 2030-01-31' > table
test "$(wc -l < table)" -eq $((31 * 24 + 1))
"$PROGRAM" --flow 40 longest.csv --where 'hour in (2049-10-29, 2027-01-05T08:00:00Z)' > table
test "$(wc -l < table)" -eq $((16 + 1 + 1))
"$PROGRAM" --flow 40 longest.csv --where 'cycles < 3' > table 2> summary
grep -qx 'The search skipped 200,000 hours with no cycles.' summary

# The longest span with the most warnings: every hour has a dry probe, and the valve moves every 25 hours.
awk 'BEGIN {
  split("31 28 31 30 31 30 31 31 30 31 30 31", days)
  print "time,source,value"
  year = 2027; month = 1; day = 1
  for (i = 0; i < 200000; i++) {
    stamp = sprintf("%d-%02d-%02dT%02d:00:00Z", year, month, day, i % 24)
    print stamp ",makeup,0.3\n" stamp ",basin,1200"
    if (i % 25 == 0) print stamp ",valve," (i % 50 == 0 ? "open" : "close")
    if (i % 24 == 23 && ++day > days[month] + (month == 2 && year % 4 == 0)) {
      day = 1
      if (++month > 12) { month = 1; year++ }
    }
  }
}' > faulty.csv
"$PROGRAM" --flow 40 faulty.csv --where false > table 2> summary
grep -q 'at 2027-01-01T00:00:00.000Z and 199,999 other times, .*unlikely' summary
grep -q 'at 2027-01-01T00:00:00.000Z and 3,999 other times, .*stuck' summary

# The last closed stretch is just 24 hours long.
grep -q 'at 2027-01-02T01:00:00.000Z and 3,998 other times, .*missing' summary

# A logger whose clock was reset is refused, and so are the furthest times that a log can have.
for time in 1970-01-01T00:00:00 0000-01-01T00:00:00 9999-12-31T23:59:59; do
  printf 'time,source,value\n%sZ,basin,900\n' "$time" > stray.csv
  code=0
  "$PROGRAM" --flow 40 year.csv stray.csv > table 2> summary || code=$?
  test "$code" -eq 1
  test ! -s table
  grep -q "200,000 hours.*$time" summary
done
