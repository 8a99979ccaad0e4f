// Lines up the values for a constraint's test, without copying them for each test.
//
// A value is copied when a test first needs it. That copy stays where it is in the list until
// another value needs its place, and is then put by for later.

import ./schema { Constraint, Schema }

internal type Arguments<Value: Owned + Copy + Equal> {
  // The latest test's arguments, followed by any that are left from a longer list.
  values: List<Value> = [],
  // Where each of those came from.
  origins: List<Origin> = [],
  // The copies that aren't in use, by their origins.
  spares: List<List<Value>>,
}

// Twice a field's position for its running value, and one more for its requested one.
type Origin = Size

internal fn Arguments.new(schema: Schema<Value>) -> Arguments<Value> {
  Arguments { spares: List.filled(2 * schema.fields.size, List<Value>()) }
}

// Runs a constraint's test. `is_applied` says which fields have their requested values.
internal fn Arguments.run(
  edit self,
  constraint: Constraint<Value>,
  running: Map<Text, Value>,
  requested: Map<Text, Value>,
  is_applied: [Bool],
) -> Bool {
  for at, field in constraint.positions {
    origin = 2 * field + Int(is_applied[field])
    if @origins.get(at) == origin { continue }

    source = if is_applied[field] { requested } else { running }
    @put(at, origin, @spares[origin].pop() else source[constraint.fields[at]])
  }

  constraint.run(@values[..constraint.positions.size])
}

fn Arguments.put(edit self, at: Size, origin: Origin, take value: Value) {
  if at == @values.size {
    @values.push(value)
    @origins.push(origin)
  } else {
    @spares[@origins[at]].push(replace(edit @values[at], value))
    @origins[at] = origin
  }
}
