// The files that the command's tests share.

// README.md's first example. Its clocks are stint, driving, shift and cycle.
pub const company_rules: Str = embed "../../examples/company.rules"
pub const dana_history: Str = embed "../../examples/dana.history"
pub const salt_lake_trip: Str = embed "../../examples/salt-lake.trip"
pub const salt_lake_schedule: Str = embed "../../examples/salt-lake.schedule"

// README.md's second example, which has a split rest.
pub const sleeper_rules: Str = embed "../../examples/sleeper.rules"
pub const lee_history: Str = embed "../../examples/lee.history"
pub const dallas_trip: Str = embed "../../examples/dallas.trip"
pub const dallas_schedule: Str = embed "../../examples/dallas.schedule"

// Two of the company's clocks.
pub const driving_and_cycle_rules = """
  rest overnight is 10h of off
  rest restart is 34h of off
  clock driving
    limit 11h
    counts drive
    reset by overnight
  clock cycle
    limit 70h
    counts drive, work, wait
    window 8d
    reset by restart
  """

// The company's clocks without the cycle, so that one night off is history enough.
pub const daily_rules = """
  rest break is 30m of off, wait, work
  rest overnight is 10h of off
  clock stint
    limit 8h
    counts drive
    reset by break
  clock driving
    limit 11h
    counts drive
    reset by overnight
  clock shift
    limit 14h
    counts drive, work, wait, off
    reset by overnight
  """

// The company's clocks without the stint, and with a split rest for driving and shift.
pub const split_rules = """
  rest overnight is 10h of off
  rest restart is 34h of off
  rest split is 10h of off in two parts of 2h with 7h of sleeper
  clock driving
    limit 11h
    counts drive
    reset by overnight, split
  clock shift
    limit 14h
    counts drive, work, wait, off
    reset by overnight, split
  clock cycle
    limit 70h
    counts drive, work, wait
    window 8d
    reset by restart
  """

// Histories of one unbroken rest, named for its activity, its length and its zone. Each is
// confirmed at 2027-03-01 06:00 in that zone.
pub const off_11h_utc = "zone UTC\n2027-02-28 19:00 off\n2027-03-01 06:00 off"
pub const off_35h_utc = "zone UTC\n2027-02-27 19:00 off\n2027-03-01 06:00 off"
pub const off_9d_chicago = "zone America/Chicago\n2027-02-20 06:00 off\n2027-03-01 06:00 off"

pub const sleeper_10h_chicago =
  "zone America/Chicago\n2027-02-28 20:00 sleeper\n2027-03-01 06:00 sleeper"
