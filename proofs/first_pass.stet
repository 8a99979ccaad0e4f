// The invariant and the lemma which show that the first pass applies the changes that can't clash.

part of first_pass

// Whether `values` has the requested value for just these fields, and the running one for the rest.
spec fn applies_just<Value: Owned + Copy + Equal>(
  applied: Set<Text>,
  running: Map<Text, Value>,
  requested: Map<Text, Value>,
  values: Map<Text, Value>,
) -> Bool {
  every name: Text {
    is_same(values, if applied.has(name) { requested } else { running }, name)
  }
}

// A broken constraint reads no harmless change, so taking back its fields leaves those applied.
proof fn takes_no_harmless<Value: Owned + Copy + Equal>(
  schema: Schema<Value>,
  running: Map<Text, Value>,
  requested: Map<Text, Value>,
  changes: [Text],
  before: Map<Text, Value>,
  after: Map<Text, Value>,
  broken: Size,
) {
  require applies_some(changes, running, requested, before)
  require applies_harmless(schema, running, requested, changes, before)
  require broken < schema.constraints.size and not schema.constraints[broken].is_met(before)
  require every name: Text {
    schema.constraints[broken].field_names.has(name) or is_same(after, before, name)
  }

  claim applies_harmless(schema, running, requested, changes, after)
}
