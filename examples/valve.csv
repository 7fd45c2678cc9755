time,source,value
2027-01-05T06:10:00Z,valve,open
2027-01-05T06:15:00Z,valve,close
2027-01-05T07:48:00Z,valve,open
2027-01-05T08:20:30Z,valve,close
2027-01-05T09:30:00Z,valve,open
2027-01-05T09:41:00Z,valve,close
