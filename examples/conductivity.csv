time,source,value
2027-01-05T06:00:00Z,makeup,400
2027-01-05T06:00:00Z,basin,1780
2027-01-05T06:30:00Z,basin,1820
2027-01-05T07:00:00Z,makeup,410
2027-01-05T07:00:00Z,basin,1190
2027-01-05T08:00:00Z,makeup,405
2027-01-05T08:00:00Z,basin,890
2027-01-05T09:00:00Z,makeup,402
2027-01-05T11:00:00Z,makeup,398
2027-01-05T11:00:00Z,basin,2610
