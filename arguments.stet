// Lines up the values for a constraint's test, without copying them for each test.
//
// A value is copied when a test first needs it. That copy stays where it is in the list until
// another value needs its place, and is then kept as a spare.

import ./schema { Schema }

internal type Arguments<Value: Owned + Copy + Equal> {
  // The latest test's arguments, followed by any that are left from a longer list.
  internal readonly values: List<Value> = [],
  // Where each of those came from.
  origins: List<Origin> = [],
  // The copies that aren't in use, by their origins.
  spares: List<List<Value>>,
}

// Twice a field's position for its running value, and one more for its requested one.
type Origin = Size

internal fn Arguments.new(schema: Schema<Value>) -> Arguments<Value> {
  Arguments { spares: List.filled(2 * schema.fields.size, List<Value>()) }
}

// Puts a constraint's arguments at the start of `values`. `applied` says which fields have their
// requested values.
internal fn Arguments.line_up(
  edit self,
  schema: Schema<Value>,
  running: Map<Text, Value>,
  requested: Map<Text, Value>,
  applied: [Bool],
  position: Size,
) {
  proved require @are_from(schema, running, requested) and position < schema.constraints.size
  claim @are_from(schema, running, requested)
  claim schema.constraints[position].fields.size <= @values.size
  claim every at, name in schema.constraints[position].fields {
    identical(
      (if is_marked(schema, applied, name) { requested } else { running }).get(name),
      @values[at],
    )
  }

  constraint = schema.constraints[position]
  for at, field in constraint.positions {
    invariant @are_from(schema, running, requested) and at <= @origins.size
    invariant every done, other in constraint.positions[..at] {
      other < applied.size and @origins[done] == 2 * other + Int(applied[other])
    }

    origin = 2 * field + Int(applied[field])
    if @origins.get(at) == origin { continue }

    source = if applied[field] { requested } else { running }
    @put(at, origin, @spares[origin].pop() else source[constraint.fields[at]])
  }
}

fn Arguments.put(edit self, at: Size, origin: Origin, take value: Value) {
  if at == @values.size {
    @values.push(value)
    @origins.push(origin)
  } else {
    @spares[@origins[at]].push(replace(edit @values[at], value))
    @origins[at] = origin
  }
}

// The claims are written in terms of these definitions, which are never compiled.

// Whether a list that has a flag for each field has this one's set.
internal spec fn is_marked<Value: Owned + Copy + Equal>(
  schema: Schema<Value>,
  flags: [Bool],
  name: Str,
) -> Bool {
  schema.fields.position(name) is some(field) and field < flags.size and flags[field]
}

spec fn is_copy<Value: Owned + Copy + Equal>(
  value: Value,
  origin: Int,
  schema: Schema<Value>,
  running: Map<Text, Value>,
  requested: Map<Text, Value>,
) -> Bool {
  0 <= origin < 2 * schema.fields.size
    and identical(
      (if origin % 2 == 1 { requested } else { running }).get(schema.fields.key_at(origin / 2)),
      value,
    )
}

// Whether every copy is of the value that its origin names.
internal spec fn Arguments.are_from(
  self,
  schema: Schema<Value>,
  running: Map<Text, Value>,
  requested: Map<Text, Value>,
) -> Bool {
  opaque
  @origins.size == @values.size
    and @spares.size == 2 * schema.fields.size
    and (every at, origin in @origins { is_copy(@values[at], origin, schema, running, requested) })
    and every origin, copies in @spares {
      every value in copies { is_copy(value, origin, schema, running, requested) }
    }
}
