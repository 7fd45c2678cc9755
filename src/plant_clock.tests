import tzdata

fn moment(text: Str) -> Moment { time.parse(text) else panic("a test's times are valid") }

// Returns each period's start, its shift and its length. The start times are in minutes.
fn listed(zone_name: Str, minutes: [Int], from: Str, to: Str) -> List<Text> {
  clock = tzdata.load(zone_name) else panic("a test's zones exist")
  starts = minutes.map(minute => StartTime(minute * 60))
  periods(clock, starts, Interval { from: moment(from), to: moment(to) }).map(period => {
    length = (period.end - period.start).seconds()
    "{timeline.label(period.start, period.offset)} {period.shift} {length}"
  })
}

test "a moment on a boundary belongs to the later period" {
  expect listed("UTC", [0], "2027-01-05T00:00:00Z", "2027-01-05T23:59:59.999999Z")
    == ["2027-01-05T00:00:00Z 1 86400"]
  expect listed("UTC", [0], "1969-12-31T23:59:59.999999Z", "1970-01-01T00:00:00Z")
    == ["1969-12-31T00:00:00Z 1 86400", "1970-01-01T00:00:00Z 1 86400"]
}

test "a day has 23 or 25 hours when the clocks change" {
  expect listed("Europe/Berlin", [0], "2027-03-28T12:00:00Z", "2027-03-28T22:00:00Z")
    == ["2027-03-28T00:00:00+01:00 1 82800", "2027-03-29T00:00:00+02:00 1 86400"]
  expect listed("America/New_York", [0], "2027-11-07T12:00:00Z", "2027-11-08T04:59:59Z")
    == ["2027-11-07T00:00:00-04:00 1 90000"]
}

test "a day whose midnight is skipped begins at the jump" {
  expect listed("America/Sao_Paulo", [0], "2017-10-15T02:59:59Z", "2017-10-15T03:00:00Z")
    == ["2017-10-14T00:00:00-03:00 1 86400", "2017-10-15T01:00:00-02:00 1 82800"]
}

test "a day that's skipped altogether has no period" {
  expect listed("Pacific/Apia", [0], "2011-12-30T09:00:00Z", "2011-12-30T11:00:00Z")
    == ["2011-12-29T00:00:00-10:00 1 86400", "2011-12-31T00:00:00+14:00 1 86400"]
}

// At 00:01 the clocks went back to 23:01, so this moment is shown as 23:30 on the 28th.
test "a day that has begun goes on, even while the clock shows the day before" {
  expect listed("America/St_Johns", [0], "2006-10-29T03:00:00Z", "2006-10-29T03:00:00Z")
    == ["2006-10-29T00:00:00-02:30 1 90000"]
}

test "of the start times that begin at one jump, only the last has a period" {
  expect listed("Europe/Berlin", [180, 120, 150], "2027-03-28T00:59:59Z", "2027-03-28T01:00:00Z")
    == ["2027-03-27T03:00:00+01:00 1 82800", "2027-03-28T03:00:00+02:00 1 82800"]
}

test "repeated start times begin only at their first showing" {
  expect listed("Europe/Berlin", [150, 120], "2027-10-31T00:00:00Z", "2027-10-31T01:45:00Z")
    == ["2027-10-31T02:00:00+02:00 2 1800", "2027-10-31T02:30:00+02:00 1 88200"]
}

test "an offset's seconds are kept" {
  expect listed("Africa/Monrovia", [0], "1972-01-07T00:44:29Z", "1972-01-07T00:44:30Z")
    == ["1972-01-06T00:00:00-00:44:30 1 86400", "1972-01-07T00:44:30Z 1 83730"]
}

test "a period can begin just outside the years that a log can have" {
  expect listed("UTC", [360], "0000-01-01T00:00:00Z", "0000-01-01T06:00:00Z")
    == ["-000001-12-31T06:00:00Z 1 86400", "0000-01-01T06:00:00Z 1 86400"]
  expect listed("Etc/GMT-9", [0], "0000-01-01T00:00:00Z", "0000-01-01T00:00:00Z")
    == ["0000-01-01T00:00:00+09:00 1 86400"]
  expect listed("Europe/Berlin", [0], "9999-12-31T22:59:59Z", "9999-12-31T23:59:59Z")
    == ["9999-12-31T00:00:00+01:00 1 86400", "+010000-01-01T00:00:00+01:00 1 86400"]
}
