import ./mistakes { mistake_from }

const noon = 720

fn mistake(text: Str) -> Text { mistake_from(() => parse(text, noon)) }

test "reads changes up to the start of the trip, in any zones" {
  text = """
    zone UTC
    1970-01-01 01:00 drive  # A comment.

    zone America/Chicago
    1970-01-01 06:00 off
    """

  expect parse(text, noon)
    == [Change { at: 60, activity: :drive }, Change { at: noon, activity: :off }]
  expect parse("", noon).is_empty()
}

test "a history that's out of order or overlaps the trip is refused" {
  first = "zone UTC\n1970-01-01 01:00 drive"
  expect mistake("{first}\n1970-01-01 {each("00:59", "01:00")} off")
    == "3: this isn't later than the change before it"
  expect mistake("{first}\n1970-01-01 12:01 off") == "3: this is after the trip starts"
}

test "a change needs a zone and one activity" {
  expect mistake("1970-01-01 01:00 drive") == "1: a time needs a `zone` line above it"
  expect mistake("zone UTC\n1970-01-01 01:00")
    == "2: expected `drive`, `work`, `wait`, `off` or `sleeper`"
  expect mistake("zone UTC\n1970-01-01 01:00 off 10h")
    == "2: expected the end of the line, but found `10h`"
}
