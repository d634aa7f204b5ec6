// Reads the safety office's rules. Anything doubtful is refused, since a limit that's misread would
// let a driver go on when they should stop.
import ./minutes { Length }
import ./rules { Activity, Clock, Rest, Rules }
import ./source { Line, SourceError }
import ./split { SplitRest }

// The rests on a `reset by` line.
data Resets { rests: List<Rest> = [], split: SplitRest? = none }

// A clock whose lines are still being read.
type Draft {
  name: Text,
  line: Int,
  limit: Length? = none,
  counts: List<Activity>? = none,
  window: Length? = none,
  reset_by: Resets? = none,
}

spec fn has_unique_names(clocks: [Clock]) -> Bool {
  every index, clock in clocks {
    every earlier in 0..index { clocks[earlier].name != clock.name }
  }
}

pub fn parse(text: Str) -> Rules {
  // A name in the schedule or in a message can mean only one clock.
  claim if succeeds { has_unique_names(result.clocks) }

  var rules = Rules {}, draft: Draft? = none
  var lines = source.statements(text)
  for edit line in lines {
    invariant if draft is some(next) {
      every clock in rules.clocks { clock.name != next.name }
    }

    keyword = line.word()
    if keyword is "rest" | "clock" and draft.take() is some(done) {
      rules.clocks.push(done.finish())
    }

    match keyword {
      "rest" => add_rest(edit line, edit rules)
      "clock" => draft = read_heading(edit line, rules.clocks)
      else => {
        edit clock = draft else fail line.expected("`rest` or `clock`", keyword)
        clock.read_property(keyword, edit line, rules)
      }
    }

    line.finish()
  }

  if draft is some(done) { rules.clocks.push(done.finish()) }
  if rules.clocks.is_empty() {
    fail SourceError { line: none, message: "there are no clocks" }
  }

  rules
}

fn add_rest(edit line: Line, edit rules: Rules) {
  name = line.name()
  if rules.rests.any(rest => rest.name == name) or rules.splits.any(split => split.name == name) {
    fail line.error("there's already a rest named `{name}`")
  }

  line.keyword("is")
  length = line.length()
  line.keyword("of")
  activities = line.activities()
  if activities.has(:drive) { fail line.error("driving can't be part of a rest") }
  if line.accept("in") {
    for word in ["two", "parts", "of"] { line.keyword(word) }
    part = line.length()
    sleeper = read_sleeper_time(edit line, activities)

    // Any two parts would pass such a total. It's most likely a slip, such as 10m for 10h.
    if length < 2 * part {
      fail line.error("rest `{name}` needs a total that's at least twice its part length")
    }

    rules.splits.push(SplitRest { name, total: length, activities, part, sleeper })
  } else {
    if line.accept("with") {
      fail line.error("only a rest in two parts can have a `with` clause")
    }

    rules.rests.push(Rest { name, length, activities })
  }
}

// Reads a split rest's `with` clause, if it has one.
fn read_sleeper_time(edit line: Line, activities: [Activity]) -> Length? {
  if not line.accept("with") { return none }
  length = line.length()
  for word in ["of", "sleeper"] { line.keyword(word) }
  if not activities.has(:sleeper) {
    fail line.error("a rest with a `with` clause has to list `off` or `sleeper`")
  }

  length
}

fn read_heading(edit line: Line, earlier: [Clock]) -> Draft {
  name = line.name()
  if earlier.any(clock => clock.name == name) {
    fail line.error("there's already a clock named `{name}`")
  }

  Draft { name, line: line.number }
}

fn Draft.read_property(edit self, keyword: Str, edit line: Line, rules: Rules) {
  was_given = match keyword {
    "limit" => replace(edit @limit, line.length()) is not none
    "counts" => replace(edit @counts, line.activities()) is not none
    "window" => replace(edit @window, line.length()) is not none
    "reset" => replace(edit @reset_by, read_resets(edit line, rules)) is not none
    else =>
      fail line.expected("`limit`, `counts`, `window`, `reset by`, `rest` or `clock`", keyword)
  }

  if was_given {
    fail line.error("clock `{@name}` already has a `{keyword}` line")
  }
}

fn read_resets(edit line: Line, rules: Rules) -> Resets {
  line.keyword("by")
  var resets = Resets {}
  for name in line.names() {
    if rules.splits.first_where(split => split.name == name) is some(split) {
      if resets.split is some(other) and other.name != name {
        fail line.error(
          "a clock can have only one split rest, but `{other.name}` and `{name}` are two"
        )
      }

      resets.split = split
    } else {
      rest = rules.rests.first_where(rest => rest.name == name)
        else fail line.error("no rest named `{name}` is declared above")
      resets.rests.push(rest)
    }
  }

  resets
}

fn Draft.finish(self) -> Clock {
  limit = @limit else fail @error("has no `limit` line")
  counts = @counts else fail @error("has no `counts` line")

  // Such a clock could never stop anyone. It's most likely a slip, such as 8h for 8d.
  if @window is some(window) and window <= limit {
    fail @error("needs a window that's longer than its limit")
  }

  resets = @reset_by else Resets {}
  Clock { name: @name, limit, counts, window: @window, reset_by: resets.rests, split: resets.split }
}

fn Draft.error(self, problem: Str) -> SourceError {
  SourceError { line: @line, message: "clock `{@name}` {problem}" }
}
