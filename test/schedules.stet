// Times one schedule on each shape of schema, and checks how many stages it has. Each component has
// one fixed field, and every field goes from 1 to 2. To time one shape at another size, give its
// name and the number of components.
import reconfig { Schema, Settings }
import /tests/helpers { are_all_equal, at_most, numbered }

// `together` is how many neighboring fields have to be equal, and so how large a stage is.
table Shape | together: Int? | is_chained: Bool {
  // There are no constraints.
  separate  | 1              | false
  // Each field is at most the next, so the component that's ready is always the last to be tried.
  chain     | 1              | true
  // The same, but of pairs.
  pairs     | 2              | true
  // Groups of 10, in which every set is tried, and only the whole is ready.
  tens      | 10             | false
  // One group, in which every pair is tried, and only the whole is ready.
  lockstep  | none           | false
}

fn settings_of(shape: Shape, size: Size) -> Settings<Int> {
  names = numbered("field ", 1, size)
  var schema = Schema<Int>.new()
  for at, name in names { schema.add_fixed(name, ["component {at}"]) }
  for at in 1..size {
    if at % (shape.together else size) != 0 {
      schema.add_constraint(names[at], [names[at - 1], names[at]], are_all_equal)
    } else if shape.is_chained {
      schema.add_constraint(names[at], [names[at - 1], names[at]], at_most)
    }
  }

  var settings = Settings.new(schema, Map.of(names, name => (name, 1)))
  _ = settings.request(Map.of(names, name => (name, 2)))
  settings
}

fn passes(shape: Shape, size: Size) -> Bool {
  settings = settings_of(shape, size)
  start = Clock.monotonic()
  schedule = settings.schedule()
  took = Clock.monotonic() - start
  Console.print("{shape.name}: {size} components in {schedule.stages.size} stages, in {took}")

  if shape is :chain and size == 100 and took > 1s {
    Log.line("a chain of 100 has to be scheduled within a second")
    return false
  }

  schedule.waiting.is_empty() and schedule.stages.size == size.ceil_div(shape.together else size)
}

fn main() -> u8 {
  passed = match Env.args() {
    [] => Shape.all.all(shape => passes(shape, 100))
    [name, number] if Shape.from_name("{name}") is some(shape) and number.to_int() is some(size) =>
      passes(shape, size)
    else => {
      Log.line("usage: schedules [SHAPE COMPONENTS]")
      false
    }
  }

  if passed { 0 } else { 1 }
}
