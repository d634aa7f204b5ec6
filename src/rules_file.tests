import ./mistakes { mistake_from }

fn mistake(text: Str) -> Text { mistake_from(() => parse(text)) }

test "reads every part of the language" {
  text = """
    # Company policy
    rest break is 30m of off,wait , work
    clock stint  # A comment may follow a statement.
      counts drive
      limit 8h
      reset by break

    rest restart is 1d10h of off
    clock cycle
      limit 70h
      counts drive, work
      window 8d
      reset by restart, break
    """

  pause = Rest { name: "break", length: 30, activities: [:off, :wait, :work, :sleeper] }
  restart = Rest { name: "restart", length: 2040, activities: [:off, :sleeper] }
  stint = Clock {
    name: "stint",
    limit: 480,
    counts: [:drive],
    reset_by: Resets { ordinary: [pause] },
  }

  cycle = Clock {
    name: "cycle",
    limit: 4200,
    counts: [:drive, :work],
    window: 11_520,
    reset_by: Resets { ordinary: [restart, pause] },
  }

  expect parse(text) == Rules { clocks: [stint, cycle] }
  expect parse("\u{feff}" + text.replace("\n", "\r\n")) == parse(text)
}

test "a list with off includes the sleeper, but not the other way round" {
  (listed, meant) = each(
    ("off", [Activity.off, :sleeper][..]),
    ("sleeper, off", [Activity.sleeper, :off][..]),
    ("sleeper, wait", [Activity.sleeper, :wait][..]),
  )
  clock =
    parse("rest a is 1h of {listed}\nclock b\nlimit 1h\ncounts {listed}\nreset by a").clocks[0]
  expect clock.reset_by.ordinary[0].activities == meant and clock.counts == meant
}

test mistake {
  "# nothing"             => "0: there are no clocks"
  "limit 8h"              => "1: expected `rest` or `clock`, but found `limit`"
  "rest"                  => "1: expected a name"
  "rest a 30m"            => "1: expected `is`, but found `30m`"
  "rest a is 30"          => "1: expected a length of time such as 45m, 10h30m or 8d, but found `30`"
  "rest a is 1h of nap"   => "1: expected `drive`, `work`, `wait`, `off` or `sleeper`, but found `nap`"
  "rest a is 1h of off,"  => "1: expected `drive`, `work`, `wait`, `off` or `sleeper`"
  "rest a is 1h of drive" => "1: driving can't be part of a rest"
  "clock \"a\""           => "1: expected a name, but found `\"a\"`"
  "clock a\nlimit 1h"     => "1: clock `a` has no `counts` line"
  "clock a\ncounts off"   => "1: clock `a` has no `limit` line"
}

test "a slip in a clock is refused, and not skipped" {
  clock = "clock a\nlimit 70h\ncounts drive"
  expect mistake("{clock} work") == "3: expected the end of the line, but found `work`"
  expect mistake("{clock}\nlimit 80h") == "4: clock `a` already has a `limit` line"
  expect mistake("{clock}\nwindow 8h") == "1: clock `a` needs a window that's longer than its limit"
  expect mistake("{clock}\nreset by b") == "4: no rest named `b` is declared above"
  expect mistake("{clock}\nwindwo 8d").ends_with("but found `windwo`")
  expect mistake("{clock}\nrest b is 1h of off\nwindow 8d")
    == "5: expected `rest` or `clock`, but found `window`"
}

test "a window has to be longer than its limit, if only by a minute" {
  clock = "clock a\nlimit 70h\ncounts drive"
  expect mistake("{clock}\nwindow 70h")
    == "1: clock `a` needs a window that's longer than its limit"
  expect mistake("{clock}\nwindow 70h1m") == "none"
}

test "no line of a clock can replace an earlier one" {
  text = "rest b is 1h of off\nclock a\nlimit 70h\ncounts drive\nwindow 8d\nreset by b"
  line = each("limit 80h", "counts work", "window 7d", "reset by b")
  expect mistake("{text}\n{line}") == "7: clock `a` already has a `{line.cut(' ').0}` line"
}

test "driving is refused wherever it comes in a rest" {
  activities = each("drive, off", "off, drive", "off, drive, wait")
  expect mistake("rest a is 1h of {activities}") == "1: driving can't be part of a rest"
}

test "a name is declared once" {
  expect mistake("clock a\nlimit 1h\ncounts drive\nclock a")
    == "4: there's already a clock named `a`"
  expect mistake("rest a is 1h of off\nrest a is 2h of off")
    == "2: there's already a rest named `a`"
}

test "reads a split rest, with or without sleeper time, beside ordinary rests" {
  (clause, sleeper) = each(("", Length.of(0)), ("with 7h of sleeper", Length.of(420)))
  clock = parse("""
    rest night is 10h of sleeper
    rest split is 9h of off in two parts of 2h {clause}
    clock a
      limit 11h
      counts drive
      reset by split, night, split
    """).clocks[0]

  expect clock.reset_by.ordinary == [Rest { name: "night", length: 600, activities: [:sleeper] }]
  expect clock.reset_by.split
    == SplitRest { name: "split", total: 540, activities: [:off, :sleeper], part: 120, sleeper }
}

test "a slip in a split rest is refused" {
  rest = "rest a is 10h of"
  parts = "in two parts of 2h"
  expect mistake("{rest} off, drive {parts}") == "1: driving can't be part of a rest"
  expect mistake("{rest} off with 7h of sleeper")
    == "1: only a rest in two parts can have a `with` clause"
  expect mistake("{rest} wait, work {parts} with 7h of sleeper")
    == "1: a rest with a `with` clause has to list `off` or `sleeper`"
  expect mistake("{rest} off in three parts of 2h") == "1: expected `two`, but found `three`"
  expect mistake("{rest} off {parts} with 7h of off") == "1: expected `sleeper`, but found `off`"
  expect mistake("{rest} off {parts} with 7h of sleeper, off")
    == "1: expected the end of the line, but found `, off`"
  expect mistake("{rest} off {each("", parts)}\n{rest} off {each("", parts)}")
    == "2: there's already a rest named `a`"
}

test "a clock can't name two split rests, even if they say the same" {
  rests = "rest a is 10h of off in two parts of 2h\nrest b is 10h of off in two parts of 2h"
  expect mistake("{rests}\nclock c\nlimit 1h\ncounts drive\nreset by a, a, b")
    == "6: a clock can have only one split rest, but `a` and `b` are two"
}

test "a split rest's total is checked even if no clock names it, but its sleeper time isn't" {
  clock = "clock b\nlimit 1h\ncounts drive"
  parts = "of off in two parts of 2h {each("", "with 1m of sleeper", "with 9h of sleeper")}"
  expect mistake("rest a is 4h {parts}\n{clock}") == "none"
  expect mistake("rest a is 3h59m {parts}\n{clock}")
    == "1: rest `a` needs a total that's at least twice its part length"
}
