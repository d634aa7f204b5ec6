zone America/Chicago
start 2027-03-01 06:00
drive 1h "to Joliet"
appointment from 2027-03-01 07:30 to 2027-03-01 09:00 "Joliet pickup"
work 45m "loading"
drive 15h30m "to Denver"

zone America/Denver
appointment at 2027-03-02 11:00 "Denver drop"
work 1h "unloading"
drive 8h "to Salt Lake City"
appointment by 2027-03-03 17:00 "Salt Lake drop"
