// Returns a reader's mistake as "LINE: MESSAGE", where line 0 is the whole file, or else
// "accepted".
pub fn complaint<T: Owned>(parse: fn(Str) -> T fails Mistake, text: Str) -> Text {
  _ = parse(text) catch mistake { return "{mistake.line else 0}: {mistake.message}" }
  "accepted"
}
