// Reads the safety office's rules. Anything doubtful is refused, since a limit that's misread would
// let a driver go on when they should stop.
import ./minutes { Length }
import ./rules { Activity, Clock, Rest, Rules }
import ./source { Line, SourceError }

// A clock whose lines are still being read.
type Draft {
  name: Text,
  line: Int,
  limit: Length? = none,
  counts: List<Activity>? = none,
  window: Length? = none,
  reset_by: List<Rest>? = none,
}

spec fn has_unique_names(clocks: [Clock]) -> Bool {
  every index, clock in clocks {
    every earlier in 0..index { clocks[earlier].name != clock.name }
  }
}

pub fn parse(text: Str) -> Rules {
  // A name in the schedule or in a message can mean only one clock.
  claim if succeeds { has_unique_names(result.clocks) }

  var rules = Rules {}, draft: Draft? = none
  var lines = source.statements(text)
  for edit line in lines {
    invariant if draft is some(next) {
      every clock in rules.clocks { clock.name != next.name }
    }

    keyword = line.word()
    if keyword is "rest" | "clock" and draft.take() is some(done) {
      rules.clocks.push(done.finish())
    }

    match keyword {
      "rest" => rules.rests.push(read_rest(edit line, rules.rests))
      "clock" => draft = read_heading(edit line, rules.clocks)
      else => {
        edit clock = draft else fail line.expected("`rest` or `clock`", keyword)
        clock.read_property(keyword, edit line, rules.rests)
      }
    }

    line.finish()
  }

  if draft is some(done) { rules.clocks.push(done.finish()) }
  if rules.clocks.is_empty() {
    fail SourceError { line: none, message: "there are no clocks" }
  }

  rules
}

fn read_rest(edit line: Line, earlier: [Rest]) -> Rest {
  name = line.name()
  if earlier.any(rest => rest.name == name) {
    fail line.error("there's already a rest named `{name}`")
  }

  line.keyword("is")
  length = line.length()
  line.keyword("of")
  activities = line.activities()
  if activities.has(:drive) { fail line.error("driving can't be part of a rest") }
  Rest { name, length, activities }
}

fn read_heading(edit line: Line, earlier: [Clock]) -> Draft {
  name = line.name()
  if earlier.any(clock => clock.name == name) {
    fail line.error("there's already a clock named `{name}`")
  }

  Draft { name, line: line.number }
}

fn Draft.read_property(edit self, keyword: Str, edit line: Line, rests: [Rest]) {
  was_given = match keyword {
    "limit" => replace(edit @limit, line.length()) is not none
    "counts" => replace(edit @counts, line.activities()) is not none
    "window" => replace(edit @window, line.length()) is not none
    "reset" => replace(edit @reset_by, read_resets(edit line, rests)) is not none
    else =>
      fail line.expected("`limit`, `counts`, `window`, `reset by`, `rest` or `clock`", keyword)
  }

  if was_given {
    fail line.error("clock `{@name}` already has a `{keyword}` line")
  }
}

fn read_resets(edit line: Line, rests: [Rest]) -> List<Rest> {
  line.keyword("by")
  line.names().map(name => {
    rests.first_where(rest => rest.name == name)
      else fail line.error("no rest named `{name}` is declared above")
  })
}

fn Draft.finish(self) -> Clock {
  limit = @limit else fail @error("has no `limit` line")
  counts = @counts else fail @error("has no `counts` line")

  // Such a clock could never stop anyone. It's most likely a slip, such as 8h for 8d.
  if @window is some(window) and window <= limit {
    fail @error("needs a window that's longer than its limit")
  }

  Clock { name: @name, limit, counts, window: @window, reset_by: @reset_by else [] }
}

fn Draft.error(self, problem: Str) -> SourceError {
  SourceError { line: @line, message: "clock `{@name}` {problem}" }
}
