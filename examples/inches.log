zone America/Denver

# Patrollers still measure in millimeters.
advertise in

sweep new 2027-01-11T06:00
read  new 2027-01-11T16:00  25 5
sweep new 2027-01-11T16:00
read  new 2027-01-12T06:00 255 5

lifts 2027-01-11T09:00 2027-01-11T16:00

overnight 2027-01-12T06:00
daily     2027-01-12T06:00
storm     2027-01-11T06:00 2027-01-11T16:00
