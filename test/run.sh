#!/bin/sh
# Tests the output and exit codes of the built program, $PROGRAM. It runs in an empty folder.
set -eu

# Runs a command, saves what it prints in the files out and err, and checks its exit code.
expect_exit() {
  expected_code=$1
  shift
  code=0
  "$@" > out 2> err || code=$?
  if [ "$code" != "$expected_code" ]; then
    echo "$*: expected exit code $expected_code, but got $code: $(cat err)"
    exit 1
  fi
}

expect_text() {
  grep -qF -- "$2" "$1" || { echo "expected '$2' in $1, but got: $(cat "$1")"; exit 1; }
}

cat > rules <<END
rest overnight is 10h of off
clock driving
  limit 11h
  counts drive
  reset by overnight
clock cycle
  limit 70h
  counts drive, work
  window 8d
END
printf 'zone UTC\n2027-02-01 00:00 off\n' > history

write_trip() {
  printf '%s\n' 'zone UTC' 'start 2027-03-01 06:00' "$@" > trip
}

write_trip 'drive 12h' 'appointment by 2027-03-02 04:00'
expect_exit 0 "$PROGRAM" rules history trip
expect_text out 'rest forced by driving'

write_trip 'drive 12h' 'appointment by 2027-03-02 03:59'
expect_exit 1 "$PROGRAM" rules history trip
expect_text out 'MISSED by 0:01'

expect_exit 2 "$PROGRAM" rules missing trip
expect_text err 'no such file or folder'

expect_exit 4 sh -c '"$PROGRAM" rules history trip > /dev/full'
expect_text err 'the output is incomplete'

expect_exit 0 "$PROGRAM" --help
expect_text out usage

for option in --help -h; do
  expect_exit 4 sh -c '"$PROGRAM" "$1" > /dev/full' sh "$option"
  expect_text err 'the output is incomplete'
done

# The printed pieces of a leg that takes a century still add up.
write_trip 'drive 320000h1m'
expect_exit 0 "$PROGRAM" rules history trip
driven=$(awk '$5 == "drive" { split($6, part, ":"); sum += part[1] * 60 + part[2] } END { print sum }' out)
[ "$driven" = 19200001 ] || { echo "the pieces add up to $driven minutes"; exit 1; }

# The rows of a century of driving until a set time fill exactly that century.
write_trip 'drive until 2127-03-01 06:00'
expect_exit 0 "$PROGRAM" rules history trip
spent=$(awk '$5 == "drive" || $5 == "off" { split($6, part, ":"); sum += part[1] * 60 + part[2] } END { print sum }' out)
[ "$spent" = 52594560 ] || { echo "the rows add up to $spent minutes"; exit 1; }
expect_text out 'Sat 2127-03-01 06:00 UTC  end'

# Work and waiting until the calendar's end cost nothing.
write_trip 'work until 5000-01-01 00:00' 'wait until 9999-12-30 23:59'
expect_exit 0 timeout 10 "$PROGRAM" rules history trip
expect_text out 'Thu 9999-12-30 23:59 UTC  end'

# A mistyped year gets its schedule at once, which shows the mistake.
write_trip 'appointment at 9027-03-01 06:00' 'drive 1h'
expect_exit 0 timeout 10 "$PROGRAM" rules history trip
expect_text out ' 61360728:00 '

# So does one in the history, and the warning gives it away.
printf 'zone UTC\n0027-03-01 06:00 off\n' > history
write_trip 'drive 1h'
expect_exit 0 timeout 10 "$PROGRAM" rules history trip
expect_text out 'stops at Mon 0027-03-01 06:00 UTC, and the 17531640:00 until the trip starts'

# A century of driving can go from pair to pair, where each rest is the 5 hours that make 10 with
# the one before it.
cat > rules <<END
rest split is 10h of off in two parts of 2h with 5h of sleeper
clock driving
  limit 11h
  counts drive
  reset by split
END
printf '%s\n' 'zone UTC' '2027-02-28 20:00 drive' '2027-03-01 01:00 sleeper' > history
printf '%s\n' 'zone UTC' 'start 2027-03-01 06:00 with sleeper' 'drive 440000h' > trip
expect_exit 0 "$PROGRAM" rules history trip
rests=$(awk '/rest forced/ { seen[$5 " " $6]++ } END { for (rest in seen) print seen[rest], rest }' out)
[ "$rests" = '79999 sleeper 5:00' ] || { echo "the rests are $rests"; exit 1; }

# A rest that could never make a pair is refused at once, and isn't followed to the calendar's end.
printf '%s\n' 'zone UTC' '2027-02-28 20:00 drive' '2027-03-01 01:00 off' > history
write_trip 'drive 7h'
expect_exit 3 timeout 10 "$PROGRAM" rules history trip
expect_text err 'stops the driver at Mon 2027-03-01 12:00 UTC'

# The sleeper is advised for a century that it would finish, and the history's warning comes next.
printf '%s\n' 'rest sleep is 8h of sleeper' 'clock driving' 'limit 11h' 'counts drive' 'reset by sleep' > rules
printf '%s\n' 'zone UTC' '2027-02-28 20:00 sleeper' > history
write_trip 'drive 500000h'
expect_exit 3 "$PROGRAM" rules history trip
diff /dev/null out
diff - err <<'END'
driveclock: clock `driving` stops the driver at Mon 2027-03-01 17:00 UTC, and no time off clears it; the trip can be finished if it starts with sleeper
Warning: the history stops at Sun 2027-02-28 20:00 UTC, and the 10:00 until the trip starts is taken to be sleeper.
END
