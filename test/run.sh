#!/bin/sh
# Tests the output and exit codes of the built program, $PROGRAM. It runs in an empty folder.
set -eu

# Runs a command, saves what it prints in the files out and err, and checks its exit code.
expect_exit() {
  expected_code=$1
  shift
  code=0
  "$@" > out 2> err || code=$?
  if [ "$code" != "$expected_code" ]; then
    echo "$*: expected exit code $expected_code, but got $code: $(cat err)"
    exit 1
  fi
}

expect_text() {
  grep -qF -- "$2" "$1" || { echo "expected '$2' in $1, but got: $(cat "$1")"; exit 1; }
}

cat > log.csv <<LOG
time,source,value
2027-01-05T07:48:00Z,valve,open
2027-01-05T08:00:00Z,makeup,405
2027-01-05T08:00:00Z,basin,890
2027-01-05T08:20:30Z,valve,close
LOG
cat > expected <<TABLE
hour                  open_s  makeup_l  blowdown_l  evaporation_l  makeup_us  basin_us  cycles
2027-01-05T07:00:00Z     720                 480.0
2027-01-05T08:00:00Z    1230    1802.0       820.0          982.0     405.00    890.00    2.19
TABLE
expect_exit 0 "$PROGRAM" --flow 40 log.csv
diff expected out
expect_exit 0 "$PROGRAM" --flow 40 < log.csv
diff expected out

# The machine's own zone doesn't count, and a named one needs no file.
expect_exit 0 env TZ=Asia/Tokyo "$PROGRAM" --flow 40 log.csv --by day
expect_text out '2027-01-05T00:00:00Z '
expect_exit 0 env TZ=Asia/Tokyo "$PROGRAM" --flow 40 log.csv --by day --zone Europe/Berlin
expect_text out '2027-01-05T00:00:00+01:00 '

expect_exit 1 "$PROGRAM" --flow 40 expected
expect_text err 'line 1: expected a header'

expect_exit 2 "$PROGRAM" --flow 40 missing
expect_text err 'no such file or folder'

expect_exit 0 "$PROGRAM" --help
expect_text out usage

# A warning still comes when the table is cut short, by `head` or by a full disk.
printf 'time,source,value\n2027-01-05T08:00:00Z,valve,open\n2028-01-05T08:00:00Z,basin,900\n' > stuck.csv
"$PROGRAM" --flow 40 stuck.csv --sort -blowdown_l 2> err | head -n 3 > out
expect_text out '2400.0'
expect_text err 'never closed'

if [ -w /dev/full ]; then
  expect_exit 3 sh -c '"$0" --flow 40 stuck.csv > /dev/full' "$PROGRAM"
  expect_text err 'never closed'
  expect_text err 'the output is incomplete'
fi
