Time                      Activity  Length  driving  shift  Note
Limits                                        11:00  14:00
Before the trip                                0:00   0:30
Mon 2027-03-01 06:00 CST  drive       4:30     4:30   5:00  to St. Louis
Mon 2027-03-01 10:30 CST  sleeper     3:00     4:30   5:00  St. Louis pickup
Mon 2027-03-01 13:30 CST  drive       6:30    11:00  11:30  to Dallas
Mon 2027-03-01 20:00 CST  sleeper     7:00     6:30   6:30  rest forced by driving
Tue 2027-03-02 03:00 CST  drive       4:30    11:00  11:00  to Dallas
Tue 2027-03-02 07:30 CST  end

Appointment       Due by                    Arrival                   Result
St. Louis pickup  Mon 2027-03-01 13:30 CST  Mon 2027-03-01 10:30 CST  kept
Dallas drop       Tue 2027-03-02 09:00 CST  Tue 2027-03-02 07:30 CST  kept
