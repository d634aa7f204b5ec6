zone America/Chicago
2027-02-23 18:00 off
2027-02-25 06:00 work
2027-02-25 11:00 drive
2027-02-25 19:00 off
2027-02-26 06:00 work
2027-02-26 10:00 drive
2027-02-26 18:00 off
2027-02-27 06:00 drive
2027-02-27 14:00 work
2027-02-27 18:00 off
2027-02-28 07:00 drive
2027-02-28 15:00 work
2027-02-28 17:00 off
