zone America/Denver

# Two boards at one plot. "new" is swept at most visits, and "storm" is left to fill.
sweep new   2027-01-04T06:00
sweep storm 2027-01-04T06:00
read  new   2027-01-04T14:30  40 5
sweep new   2027-01-04T14:30
read  new   2027-01-04T19:00  60 5
read  new   2027-01-05T06:00 210 5
sweep new   2027-01-05T06:00
read  storm 2027-01-05T16:00 330 10
read  new   2027-01-06T06:00 150 5
sweep new   2027-01-06T06:00
read  storm 2027-01-06T06:00 410 10

lifts 2027-01-04T09:00 2027-01-04T16:00
lifts 2027-01-05T09:00 2027-01-05T16:00
shut  2027-01-05  # Wind.

overnight 2027-01-05T06:00
overnight 2027-01-06T06:00
daily     2027-01-06T06:00
storm     2027-01-04T06:00 2027-01-06T06:00
storm     2027-01-04T06:00 2027-01-06T12:00
