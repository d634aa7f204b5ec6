// What the three kinds of input file share: a statement on each line, made of words, with comments
// after a #.
import scan
import unicode
import ./minutes { Length, parse_length }
import ./rules { Activity }

// A mistake in a file. It has no line if it's about the file as a whole.
pub data SourceError { line: Int?, message: Text }

// A statement that's being read from left to right.
pub type Line { pub readonly number: Int, scanner: scan.Scanner }

const word_ends = ascii_set(" \t\r,#\"")

// The lines that aren't blank or just a comment.
pub fn statements(text: Str) -> List<Line> {
  var lines = List<Line>()
  for index, padded in text.trim_prefix("\u{feff}").lines() {
    number = index + 1
    line = unicode.trim(padded)

    // Some editors would show two lines here, so a comment could hide what looks like a statement.
    if line.chars.any(char => is_line_break(char)) {
      fail SourceError {
        line: number,
        message: "this line has a line break that isn't LF or CR LF",
      }
    }

    var scanner = scan.new(line, scan.Comments { line: "#" })
    if scanner.skip_to_token() is not none { lines.push(Line { number, scanner }) }
  }

  lines
}

// Whether Unicode says that a line must end at this character.
fn is_line_break(char: Char) -> Bool { char is '\n'..='\r' | '\u{85}' | '\u{2028}' | '\u{2029}' }

pub fn Line.error(self, message: Str) -> SourceError { SourceError { line: @number, message } }

// The error for a word that isn't what was wanted. `found` is empty if there was no word.
pub fn Line.expected(self, wanted: Str, found: Str) -> SourceError {
  shown = if found.is_empty() { @scanner.rest.trim() } else { found }
  @error(
    if shown.is_empty() { "expected {wanted}" } else { "expected {wanted}, but found `{shown}`" }
  )
}

// Reads the next word, which is empty if something else or nothing comes next.
pub fn Line.word(edit self) -> Str {
  _ = @scanner.skip_to_token()
  @scanner.eat_until_one_of(word_ends)
}

// Reads this word if it comes next, and returns whether it did.
pub fn Line.accept(edit self, keyword: Str) -> Bool {
  before = @scanner
  if @word() == keyword { return true }
  @scanner = before
  false
}

pub fn Line.keyword(edit self, keyword: Str) {
  word = @word()
  if word != keyword { fail @expected("`{keyword}`", word) }
}

pub fn Line.name(edit self) -> Str {
  word = @word()
  if word.is_empty() { fail @expected("a name", word) }
  word
}

pub fn Line.length(edit self) -> Length {
  word = @word()
  parse_length(word) else fail @expected("a length of time such as 45m, 10h30m or 8d", word)
}

pub fn Line.activity(edit self) -> Activity {
  word = @word()
  Activity.from_name(word) else fail @expected("`drive`, `work`, `wait`, `off` or `sleeper`", word)
}

// Reads one or more activities, with commas between them. A list with `off` includes the sleeper.
pub fn Line.activities(edit self) -> List<Activity> {
  claim if succeeds and result.has(:off) { result.has(:sleeper) }

  var activities: List<Activity> = [@activity()]
  while @scanner.eat_token(",") { activities.push(@activity()) }
  if activities.has(:off) { activities.push_unique(:sleeper) }
  activities
}

// Reads one or more names, with commas between them.
pub fn Line.names(edit self) -> List<Text> {
  var names: List<Text> = [@name()]
  while @scanner.eat_token(",") { names.push(@name()) }
  names
}

// Reads a label in double quotes. It's empty if there isn't one.
pub fn Line.label(edit self) -> Str {
  if not @scanner.eat_token("\"") { return "" }
  label = @scanner.eat_until('"')
  if not @scanner.eat("\"") { fail @error("the label has no closing quote") }
  label
}

pub fn Line.finish(edit self) {
  if @scanner.skip_to_token() is not none { fail @expected("the end of the line", "") }
}
