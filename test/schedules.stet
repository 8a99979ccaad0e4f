// Times one schedule on each shape of schema, and checks how many stages it has. Each component has
// one fixed field, and every field goes from 1 to 2. To time one shape at another size, give its
// name and the number of components.
import reconfig { Schema, Settings }
import /tests/helpers { are_all_equal, at_most, numbered }
import ./timing { check, timed }

// `together` is how many neighboring fields have to be equal, and so how large a stage is.
table Shape | together: Int? | is_chained: Bool {
  // There are no constraints.
  separate  | 1              | false
  // Each field is at most the next, so the component that's ready is always the last to be tried.
  chain     | 1              | true
  // The same, but of pairs.
  pairs     | 2              | true
  // Groups of 10, in which every set is tried, and only the whole is ready.
  tens      | 10             | false
  // One group, in which every pair is tried, and only the whole is ready.
  lockstep  | none           | false
}

fn settings_of(shape: Shape, size: Size) -> Settings<Int> {
  names = numbered("field ", 1, size)
  var schema = Schema<Int>.new()
  for at, name in names { schema.add_fixed(name, ["component {at}"]) }
  for at in 1..size {
    if at % (shape.together else size) != 0 {
      schema.add_constraint(names[at], [names[at - 1], names[at]], are_all_equal)
    } else if shape.is_chained {
      schema.add_constraint(names[at], [names[at - 1], names[at]], at_most)
    }
  }

  var settings = Settings.new(schema, Map.of(names, name => (name, 1)))
  _ = settings.request(Map.of(names, name => (name, 2)))
  settings
}

fn time_shape(shape: Shape, size: Size) {
  settings = settings_of(shape, size)
  limit: Duration? = if shape is :chain and size == 100 { 1s } else { none }
  schedule = timed("{shape.name}, {size} components", limit, () => settings.schedule())
  check(schedule.waiting.is_empty())
  check(schedule.stages.size == size.ceil_div(shape.together else size))
}

fn main() -> u8 {
  match Env.args() {
    [] => for shape in Shape.all { time_shape(shape, 100) }
    [name, number] if Shape.from_name("{name}") is some(shape) and number.to_int() is some(size) =>
      time_shape(shape, size)
    else => {
      Log.line("usage: schedules [SHAPE COMPONENTS]")
      return 1
    }
  }

  0
}
