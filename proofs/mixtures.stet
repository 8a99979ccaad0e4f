// The lemmas about mixtures that don't depend on how one is found.

part of mixtures

// A constraint's verdict depends only on its own fields.
internal proof fn same_verdict<Value: Owned + Copy + Equal>(
  constraint: Constraint<Value>,
  values: Map<Text, Value>,
) {
  claim every other: Map<Text, Value> {
    if every name in constraint.field_names { is_same(other, values, name) } {
      constraint.is_met(other) == constraint.is_met(values)
    }
  }
}

// Values that agree about every field are valid together.
internal proof fn same_validity<Value: Owned + Copy + Equal>(
  schema: Schema<Value>,
  before: Map<Text, Value>,
  after: Map<Text, Value>,
) {
  require schema.allows(before) and every name: Text { is_same(after, before, name) }
  claim schema.allows(after)
}

// Switching a field can only break the constraints that read it.
internal proof fn breaks_only_readers<Value: Owned + Copy + Equal>(
  schema: Schema<Value>,
  before: Map<Text, Value>,
  after: Map<Text, Value>,
  name: Str,
) {
  require every other: Text { other == name or is_same(after, before, other) }
  claim every constraint in schema.constraints {
    constraint.field_names.has(name) or constraint.is_met(after) == constraint.is_met(before)
  }
}

// Being the best only depends on each field's value, and not on how the Map was built.
internal proof fn Mixture.is_as_good(
  self,
  other: Mixture<Value>,
  schema: Schema<Value>,
  running: Map<Text, Value>,
  requested: Map<Text, Value>,
  changes: [Text],
  limit: Int,
) {
  require identical(@undecided, other.undecided)
    and every name: Text { is_same(@values, other.values, name) }
  require other.is_best(schema, running, requested, changes, limit)
  claim @is_best(schema, running, requested, changes, limit)
}

// Changes that are valid all together can't clash, since there are no others.
internal proof fn all_are_harmless<Value: Owned + Copy + Equal>(
  schema: Schema<Value>,
  running: Map<Text, Value>,
  requested: Map<Text, Value>,
  changes: [Text],
) {
  claim every goal: Map<Text, Value> {
    if schema.allows(goal) and applies_all(changes, running, requested, goal) {
      is_harmless(changes, schema, running, requested, changes)
    }
  }

  prove every goal: Map<Text, Value> {
    if schema.allows(goal) and applies_all(changes, running, requested, goal) {
      every other: Map<Text, Value> {
        if applies_all(changes, running, requested, other) { schema.allows(other) }
      }
    }
  }
}

// Each thing more at least doubles the combinations.
proof fn combinations_grow(fewer: Int, more: Int) {
  about combinations(fewer), combinations(more)
  claim if 0 <= fewer < more { 2 * combinations(fewer) <= combinations(more) }
}
