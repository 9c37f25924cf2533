zone America/Denver
lifts 2027-01-04T09:00 2027-01-04T16:00

# One board is swept clean, and then read twice, give or take 5 mm.
sweep new 2027-01-04T14:30
read  new 2027-01-04T19:00  60 5
read  new 2027-01-05T06:00 210 5

overnight 2027-01-05T06:00
