// Returns the message with which `parse` refuses a table.
pub fn problem_with<T, E: Shown>(parse: fn(Str) -> T fails E, text: Str) -> Text {
  _ = parse(text) catch e { return "{e}" }
  "no problem"
}
