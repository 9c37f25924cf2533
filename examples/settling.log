zone America/Denver

# The boards may lose 10% a day, and 30% at most.
settle 10 30

sweep new   2027-01-04T18:00
sweep storm 2027-01-04T18:00
read  new   2027-01-05T06:00 150 5
sweep new   2027-01-05T06:00
read  new   2027-01-05T16:00 100 5
sweep new   2027-01-05T16:00
read  new   2027-01-06T06:00 130 5
read  storm 2027-01-06T06:00 330 10

lifts 2027-01-05T09:00 2027-01-05T16:00

overnight 2027-01-06T06:00
daily     2027-01-06T06:00
storm     2027-01-04T18:00 2027-01-06T06:00
