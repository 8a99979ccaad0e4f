// Times requests in which 10,000 fields follow `cap`, which is held by the fixed field `hard`.
// Every field goes from 1 to 2. Each follower takes a whole search, so these take minutes if a try
// pays for the constraints that it doesn't come to.
import reconfig { Schema, Settings }
import /tests/helpers { are_all_equal, at_most, numbered }

type Shape =
  // cap is declared first, and is at most hard.
  | plain
  // cap is declared last, so it can't be ruled out before the others have their turns.
  | late
  // cap and `other` share the room under hard, so it takes a search to rule it out.
  | shared_room
  // Each follower has a second constraint, which is far from its first.
  | doubled

fn average_at_most_last(values: [Int]) -> Bool { values[0] + values[1] <= 2 * values[2] }

fn schema_of(shape: Shape, names: [Text], followers: [Text]) -> Schema<Int> {
  var schema = Schema<Int>.new()
  for name in names {
    if name == "hard" { schema.add_fixed(name, ["db"]) } else { schema.add_immediate(name) }
  }

  for name in followers {
    schema.add_constraint("follows", [name, "cap"], are_all_equal)
  }

  match shape {
    :plain | :late => schema.add_constraint("held", ["cap", "hard"], at_most)
    :shared_room => schema.add_constraint("held", ["cap", "other", "hard"], average_at_most_last)
    :doubled => {
      for name in followers { schema.add_constraint("under", [name, "cap"], at_most) }
      schema.add_constraint("held", ["cap", "hard"], at_most)
    }
  }

  schema
}

fn passes(shape: Shape) -> Bool {
  followers = numbered("v", 1, 10_000)
  names = match shape {
    :plain | :doubled => ["cap", "hard"] + followers
    :late => followers + ["cap", "hard"]
    :shared_room => ["cap", "other", "hard"] + followers
  }

  var settings = Settings.new(schema_of(shape, names, followers), Map.of(names, name => (name, 1)))
  start = Clock.monotonic()
  plan = settings.request(Map.of(names, name => (name, 2)))
  restarted = settings.restart(["db"])
  took = Clock.monotonic() - start
  Console.print("{shape.name}: {followers.size} followers in {took}")
  if took > 10s {
    Log.line("that has to take under 10 seconds")
    return false
  }

  plan.changed.is_empty()
    and plan.pending.keys() == names
    and plan.restarts == ["db"]
    and restarted.changed == names
}

fn main() -> u8 {
  if Shape.all.all(shape => passes(shape)) { 0 } else { 1 }
}
