// How the scripts in this folder time a call and report on it. A failure ends the script.

pub type Failure = too_slow(Duration) | wrong_answer

Failure is Shown {
  fn text(self) -> LogLine {
    match self {
      :too_slow(limit) => "that has to take at most {limit}"
      :wrong_answer => "that gave the wrong answer"
    }
  }
}

// Prints how long the work took, and returns its result unless that was over the limit.
pub fn timed<Result: Owned, E>(
  what: Str,
  limit: Duration?,
  work: fn() -> Result fails E,
) -> Result {
  start = Clock.monotonic()
  answer = work()
  took = Clock.monotonic() - start
  Console.print("{what}: {took}")
  if limit is some(most) and took > most { fail Failure.too_slow(most) }
  answer
}

// Judges the answer of the work that was just timed.
pub fn check(is_right: Bool) {
  if not is_right { fail Failure.wrong_answer }
}
