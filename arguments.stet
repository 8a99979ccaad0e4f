// Lines up the values for a constraint's test, without copying them for each test.
//
// A value is copied when a test first needs it. That copy stays where it is in the list until
// another value needs its place, and is then kept for later.

import ./schema { Schema }

internal type Arguments<Value: Owned + Copy + Equal> {
  // The latest test's arguments, followed by any that are left from a longer list.
  internal readonly values: List<Value> = [],
  // Where each of those came from.
  origins: List<Origin> = [],
  // The copies that aren't in use, by their origins.
  unused: List<List<Value>>,
}

// Twice a field's index for its running value, and one more for its requested one.
type Origin = Size

internal fn Arguments.new(schema: Schema<Value>) -> Arguments<Value> {
  Arguments { unused: List.filled(2 * schema.fields.size, List<Value>()) }
}

// Puts a constraint's arguments at the start of `values`. `applied` says which fields have their
// requested values.
internal fn Arguments.line_up(
  edit self,
  schema: Schema<Value>,
  running: Map<Text, Value>,
  requested: Map<Text, Value>,
  applied: [Bool],
  position: Size,
) {
  proved require @are_from(schema, running, requested) and position < schema.constraints.size
  claim @are_from(schema, running, requested)
  claim schema.constraints[position].field_names.size <= @values.size
  claim every at, name in schema.constraints[position].field_names {
    identical(
      (if is_flagged(schema, applied, name) { requested } else { running }).get(name),
      @values[at],
    )
  }

  constraint = schema.constraints[position]
  for at, index in constraint.field_indexes {
    invariant @are_from(schema, running, requested) and at <= @origins.size
    invariant every done, other in constraint.field_indexes[..at] {
      other < applied.size and @origins[done] == 2 * other + Int(applied[other])
    }

    origin = 2 * index + Int(applied[index])
    if @origins.get(at) == origin { continue }

    source = if applied[index] { requested } else { running }
    @put(at, origin, @unused[origin].pop() else source[constraint.field_names[at]])
  }
}

fn Arguments.put(edit self, at: Size, origin: Origin, take value: Value) {
  if at == @values.size {
    @values.push(value)
    @origins.push(origin)
  } else {
    @unused[@origins[at]].push(replace(edit @values[at], value))
    @origins[at] = origin
  }
}

// The claims are written in terms of these definitions, which are never compiled.

// Whether a list that has a flag for each field has this one's set.
internal spec fn is_flagged<Value: Owned + Copy + Equal>(
  schema: Schema<Value>,
  flags: [Bool],
  name: Str,
) -> Bool {
  schema.fields.position(name) is some(index) and index < flags.size and flags[index]
}

spec fn is_copy<Value: Owned + Copy + Equal>(
  value: Value,
  origin: Int,
  schema: Schema<Value>,
  running: Map<Text, Value>,
  requested: Map<Text, Value>,
) -> Bool {
  0 <= origin < 2 * schema.fields.size
    and identical(
      (if origin % 2 == 1 { requested } else { running }).get(schema.fields.key_at(origin / 2)),
      value,
    )
}

// Whether every copy is of the value that its origin names.
internal spec fn Arguments.are_from(
  self,
  schema: Schema<Value>,
  running: Map<Text, Value>,
  requested: Map<Text, Value>,
) -> Bool {
  opaque
  @origins.size == @values.size
    and @unused.size == 2 * schema.fields.size
    and (every at, origin in @origins { is_copy(@values[at], origin, schema, running, requested) })
    and every origin, copies in @unused {
      every value in copies { is_copy(value, origin, schema, running, requested) }
    }
}
