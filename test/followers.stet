// Times requests in which 10,000 fields follow `cap`, which is held by the fixed field `hard`.
// Every field goes from 1 to 2. Each follower takes a whole search, so these take minutes if a try
// pays for the constraints that it doesn't come to.
import reconfig { Schema, Settings }
import /tests/helpers { are_all_equal, at_most, numbered }
import ./timing { check, timed }

type Shape =
  // cap is declared first, and is at most hard.
  | plain
  // cap is declared last, so it can't be ruled out before the others have their turns.
  | late
  // cap and `other` share the room under hard, so it takes a search to rule it out.
  | shared_room
  // Each follower has a second constraint, which is far from its first.
  | doubled

fn average_at_most_last(values: [Int]) -> Bool { values[0] + values[1] <= 2 * values[2] }

fn schema_of(shape: Shape, names: [Text], followers: [Text]) -> Schema<Int> {
  var schema = Schema<Int>.new()
  for name in names {
    if name == "hard" { schema.add_fixed(name, ["db"]) } else { schema.add_immediate(name) }
  }

  for name in followers {
    schema.add_constraint("follows", [name, "cap"], are_all_equal)
  }

  match shape {
    :plain | :late => schema.add_constraint("held", ["cap", "hard"], at_most)
    :shared_room => schema.add_constraint("held", ["cap", "other", "hard"], average_at_most_last)
    :doubled => {
      for name in followers { schema.add_constraint("under", [name, "cap"], at_most) }
      schema.add_constraint("held", ["cap", "hard"], at_most)
    }
  }

  schema
}

fn time_shape(shape: Shape) {
  followers = numbered("v", 1, 10_000)
  names = match shape {
    :plain | :doubled => ["cap", "hard"] + followers
    :late => followers + ["cap", "hard"]
    :shared_room => ["cap", "other", "hard"] + followers
  }

  var settings = Settings.new(schema_of(shape, names, followers), Map.of(names, name => (name, 1)))
  (plan, restarted) = timed("{shape.name}, {followers.size} followers", limit: 10s, () => {
    (settings.request(Map.of(names, name => (name, 2))), settings.restart(["db"]))
  })

  check(plan.changed.is_empty() and plan.pending.keys() == names and plan.restarts == ["db"])
  check(restarted.changed == names)
}

fn main() {
  for shape in Shape.all { time_shape(shape) }
}
