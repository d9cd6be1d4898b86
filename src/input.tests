// Returns the line and the message that `attempt` is refused with, or else "accepted".
pub fn refusal<T>(attempt: fn() -> T fails Mistake) -> Text {
  _ = attempt() catch mistake { return "{mistake.line}: {mistake.message}" }
  "accepted"
}
