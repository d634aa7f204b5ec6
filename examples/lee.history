zone America/Chicago
2027-02-28 19:00 sleeper
2027-03-01 05:30 work
2027-03-01 06:00 work
