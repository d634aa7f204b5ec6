// What the tests of the three file readers share.
import ./source { SourceError }

// The reader's error as "LINE: MESSAGE", with line 0 for the whole file, or "none" if it has none.
pub fn mistake_from<T: Owned>(read: fn() -> T fails SourceError) -> Text {
  _ = read() catch e { return "{e.line else 0}: {e.message}" }
  "none"
}
