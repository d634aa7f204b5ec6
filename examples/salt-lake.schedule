Time                      Activity  Length  stint  driving  shift  cycle  Note
Limits                                       8:00    11:00  14:00  70:00
Before the trip                              0:00     0:00   0:00  47:00
Mon 2027-03-01 06:00 CST  drive       1:00   1:00     1:00   1:00  48:00  to Joliet
Mon 2027-03-01 07:00 CST  wait        0:30   0:00     1:00   1:30  48:30  Joliet pickup
Mon 2027-03-01 07:30 CST  work        0:45   0:00     1:00   2:15  49:15  loading
Mon 2027-03-01 08:15 CST  drive       8:00   8:00     9:00  10:15  57:15  to Denver
Mon 2027-03-01 16:15 CST  off         0:30   0:00     9:00  10:45  57:15  rest forced by stint
Mon 2027-03-01 16:45 CST  drive       2:00   2:00    11:00  12:45  59:15  to Denver
Mon 2027-03-01 18:45 CST  off        10:00   0:00     0:00   0:00  59:15  rest forced by driving
Tue 2027-03-02 04:45 CST  drive       5:30   5:30     5:30   5:30  64:45  to Denver
Tue 2027-03-02 10:15 CST  wait        1:45   0:00     5:30   7:15  66:30  Denver drop
Tue 2027-03-02 12:00 CST  work        1:00   0:00     5:30   8:15  67:30  unloading
Tue 2027-03-02 13:00 CST  drive       2:30   2:30     8:00  10:45  70:00  to Salt Lake City
Tue 2027-03-02 15:30 CST  off        34:00   0:00     0:00   0:00   0:00  rest forced by cycle
Thu 2027-03-04 01:30 CST  drive       5:30   5:30     5:30   5:30   5:30  to Salt Lake City
Thu 2027-03-04 07:00 CST  end

Appointment     Due by                    Arrival                   Result
Joliet pickup   Mon 2027-03-01 09:00 CST  Mon 2027-03-01 07:00 CST  kept
Denver drop     Tue 2027-03-02 12:00 CST  Tue 2027-03-02 10:15 CST  kept
Salt Lake drop  Wed 2027-03-03 18:00 CST  Thu 2027-03-04 07:00 CST  MISSED by 13:00

Warning: the history stops at Sun 2027-02-28 17:00 CST, and the 13:00 until the trip starts is taken to be off.
