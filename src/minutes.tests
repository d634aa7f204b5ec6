test parse_length {
  "45m"    => 45
  "90m"    => 90
  "10h30m" => 630
  "8d"     => 11_520
  "1d0h1m" => 1441
}

test "a length needs units in order, and has to be positive and fit the calendar" {
  expect parse_length(each("", "30", "h", "1h30", "30m1h", "1h1h", "1.5h", "-1h", "+1h")) is none
  expect parse_length(each("0m", "4000000d", "9223372036854775807h", "99999999999999999999m"))
    is none
}

test "a length reads back" (length: Length) {
  expect parse_length("{length / 60}h{length % 60}m") == length
}

test format_length {
  0    => "0:00"
  65   => "1:05"
  4200 => "70:00"
}

expect "{Moment.from_seconds(first_instant * 60)}".starts_with("0000-01-02T00:00")
expect "{Moment.from_seconds(last_instant * 60)}".starts_with("9999-12-31T00:00")
