// Reads the safety office's rules. Anything doubtful is refused, since a limit that's misread would
// let a driver go on when they should stop.
import ./minutes { Length }
import ./rules { Activity, Clock, Resets, Rest, Rules }
import ./source { Line, SourceError }
import ./split { SplitRest }

// What a `rest` line declares. Each clock keeps a copy of the rests that it names, so the list of
// declared ones is only needed while the file is read.
type DeclaredRest = ordinary(Rest) | split(SplitRest)

// A clock whose lines are still being read.
type Draft {
  name: Text,
  line: Int,
  limit: Length? = none,
  counts: List<Activity>? = none,
  window: Length? = none,
  reset_by: Resets? = none,
}

spec fn has_unique_names(clocks: [Clock]) -> Bool {
  every index, clock in clocks {
    every earlier in 0..index { clocks[earlier].name != clock.name }
  }
}

pub fn parse(text: Str) -> Rules {
  // A name in the schedule or in a message can mean only one clock.
  claim if succeeds { has_unique_names(result.clocks) }

  var rests = Map<Text, DeclaredRest>(), clocks = List<Clock>(), draft: Draft? = none
  var lines = source.statements(text)
  for edit line in lines {
    invariant if draft is some(next) {
      every clock in clocks { clock.name != next.name }
    }

    keyword = line.word()
    if keyword is "rest" | "clock" and draft.take() is some(done) { clocks.push(done.finish()) }

    match keyword {
      "rest" => {
        name = line.name()
        if rests.has(name) { fail line.error("there's already a rest named `{name}`") }
        rests[name] = read_rest(edit line, name)
      }
      "clock" => draft = read_heading(edit line, clocks)
      else => {
        edit clock = draft else fail line.expected("`rest` or `clock`", keyword)
        clock.read_property(keyword, edit line, rests)
      }
    }

    line.finish()
  }

  if draft is some(done) { clocks.push(done.finish()) }
  if clocks.is_empty() {
    fail SourceError { line: none, message: "there are no clocks" }
  }

  Rules { clocks }
}

// Reads what follows the name on a `rest` line.
fn read_rest(edit line: Line, name: Str) -> DeclaredRest {
  line.keyword("is")
  length = line.length()
  line.keyword("of")
  activities = line.activities()
  if activities.has(:drive) { fail line.error("driving can't be part of a rest") }
  if line.accept("with") {
    fail line.error("only a rest in two parts can have a `with` clause")
  }

  rest = Rest { name, length, activities }
  if line.accept("in") { :split(read_parts(edit line, rest)) } else { :ordinary(rest) }
}

// Reads what follows `in`, which says how the whole rest is split.
fn read_parts(edit line: Line, whole: Rest) -> SplitRest {
  for word in ["two", "parts", "of"] { line.keyword(word) }
  part = line.length()
  sleeper = read_sleeper_time(edit line, whole.activities)

  // Any two parts would pass such a total. It's most likely a slip, such as 10m for 10h.
  if whole.length < 2 * part {
    fail line.error("rest `{whole.name}` needs a total that's at least twice its part length")
  }

  SplitRest { name: whole.name, total: whole.length, activities: whole.activities, part, sleeper }
}

// Reads a split rest's `with` clause, if it has one.
fn read_sleeper_time(edit line: Line, activities: [Activity]) -> Length? {
  if not line.accept("with") { return none }
  length = line.length()
  for word in ["of", "sleeper"] { line.keyword(word) }
  if not activities.has(:sleeper) {
    fail line.error("a rest with a `with` clause has to list `off` or `sleeper`")
  }

  length
}

fn read_heading(edit line: Line, earlier: [Clock]) -> Draft {
  name = line.name()
  if earlier.any(clock => clock.name == name) {
    fail line.error("there's already a clock named `{name}`")
  }

  Draft { name, line: line.number }
}

fn Draft.read_property(edit self, keyword: Str, edit line: Line, rests: Map<Text, DeclaredRest>) {
  was_given = match keyword {
    "limit" => replace(edit @limit, line.length()) is not none
    "counts" => replace(edit @counts, line.activities()) is not none
    "window" => replace(edit @window, line.length()) is not none
    "reset" => replace(edit @reset_by, read_resets(edit line, rests)) is not none
    else =>
      fail line.expected("`limit`, `counts`, `window`, `reset by`, `rest` or `clock`", keyword)
  }

  if was_given {
    fail line.error("clock `{@name}` already has a `{keyword}` line")
  }
}

fn read_resets(edit line: Line, rests: Map<Text, DeclaredRest>) -> Resets {
  line.keyword("by")
  var resets = Resets {}
  for name in line.names() {
    declared = rests.get(name) else fail line.error("no rest named `{name}` is declared above")
    match declared {
      :ordinary(rest) => resets.ordinary.push(rest)
      :split(split) => {
        if resets.split is some(other) and other.name != name {
          fail line.error(
            "a clock can have only one split rest, but `{other.name}` and `{name}` are two"
          )
        }

        resets.split = split
      }
    }
  }

  resets
}

fn Draft.finish(self) -> Clock {
  limit = @limit else fail @error("has no `limit` line")
  counts = @counts else fail @error("has no `counts` line")

  // Such a clock could never stop anyone. It's most likely a slip, such as 8h for 8d.
  if @window is some(window) and window <= limit {
    fail @error("needs a window that's longer than its limit")
  }

  Clock { name: @name, limit, counts, window: @window, reset_by: @reset_by else Resets {} }
}

fn Draft.error(self, problem: Str) -> SourceError {
  SourceError { line: @line, message: "clock `{@name}` {problem}" }
}
