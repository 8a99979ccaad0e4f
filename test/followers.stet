// Times a request in which 10,000 fields follow `cap`, which is held by the fixed field `hard`.
// Every field goes from 1 to 2.
import reconfig { Schema, Settings }

fn at_most(values: [Int]) -> Bool { values[0] <= values[1] }
fn are_equal(values: [Int]) -> Bool { values[0] == values[1] }

fn passes() -> Bool {
  followers = List.filled_by(10_000, at => "v{at + 1}")
  var schema = Schema<Int>.new()
  schema.add_immediate("cap")
  schema.add_fixed("hard", ["db"])
  for name in followers {
    schema.add_immediate(name)
    schema.add_constraint("follows", [name, "cap"], are_equal)
  }

  schema.add_constraint("held", ["cap", "hard"], at_most)

  names = ["cap", "hard"] + followers
  var settings = Settings.new(schema, Map.of(names, name => (name, 1)))
  start = Clock.monotonic()
  plan = settings.request(Map.of(names, name => (name, 2)))
  restarted = settings.restart(["db"])
  took = Clock.monotonic() - start
  Console.print("{followers.size} followers in {took}")
  if took > 10s {
    Log.line("that has to take under 10 seconds")
    return false
  }

  plan.changed.is_empty()
    and plan.pending.keys() == names
    and plan.restarts == ["db"]
    and restarted.changed == names
}

fn main() -> u8 {
  if passes() { 0 } else { 1 }
}
