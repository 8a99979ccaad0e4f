// The invariants and lemmas which show that a search never takes back changes that can't clash.

part of search

// Whether a search from `name` can't break a constraint that reads the group, as long as it leaves
// the group as it is.
spec fn Search.cannot_upset(
  self,
  schema: Schema<Value>,
  running: Map<Text, Value>,
  requested: Map<Text, Value>,
  group: [Text],
  name: Str,
) -> Bool {
  opaque
  not group.has(name) and every goal: Map<Text, Value> {
    if every other: Text {
      is_same(goal, @draft.values, other)
        or (not group.has(other)
          and (other == name or @open.has(other))
          and is_either(goal, running, requested, other))
    } {
      meets_readers(schema, group, goal)
    }
  }
}

// Whether `after` leaves alone every group that a search from `name` can't upset.
spec fn Search.spares(
  self,
  after: Map<Text, Value>,
  schema: Schema<Value>,
  running: Map<Text, Value>,
  requested: Map<Text, Value>,
  name: Str,
) -> Bool {
  opaque
  every group: List<Text> {
    if @cannot_upset(schema, running, requested, group, name) {
      every field in group { is_same(after, @draft.values, field) }
    }
  }
}

// Switching just `name` spares every such group.
proof fn Search.spares_at_first(
  self,
  after: Map<Text, Value>,
  schema: Schema<Value>,
  running: Map<Text, Value>,
  requested: Map<Text, Value>,
  name: Str,
) {
  claim if every other: Text { other == name or is_same(after, @draft.values, other) } {
    @spares(after, schema, running, requested, name)
  }
}

// Closing changes doesn't widen what a search may do.
proof fn Search.spares_from(
  self,
  start: Search<Value>,
  after: Map<Text, Value>,
  schema: Schema<Value>,
  running: Map<Text, Value>,
  requested: Map<Text, Value>,
  name: Str,
) {
  require identical(start.draft.values, @draft.values)
    and every field in start.open { @open.has(field) }
  claim if start.spares(after, schema, running, requested, name) {
    @spares(after, schema, running, requested, name)
  }
}

// A broken constraint reads no such group, so the search that mends it spares them too.
proof fn Search.spares_while_mending(
  self,
  tried: Map<Text, Value>,
  trying: Search<Value>,
  after: Map<Text, Value>,
  schema: Schema<Value>,
  running: Map<Text, Value>,
  requested: Map<Text, Value>,
  name: Str,
  broken: Size,
  other: Str,
) {
  require every field: Text { field == name or is_same(tried, @draft.values, field) }
  require is_either(tried, running, requested, name)
  require every field: Text { is_same(trying.draft.values, tried, field) }
  require @open.has(other) and every field in trying.open { @open.has(field) }
  require broken < schema.constraints.size and schema.constraints[broken].fields.has(other)
  require not schema.constraints[broken].is_met(tried)
  claim if trying.spares(after, schema, running, requested, other) {
    @spares(after, schema, running, requested, name)
  }

  prove every group: List<Text> {
    if @cannot_upset(schema, running, requested, group, name) {
      meets_readers(schema, group, tried)
    }
  }

  prove every group: List<Text> {
    if @cannot_upset(schema, running, requested, group, name) {
      trying.cannot_upset(schema, running, requested, group, other)
    }
  }

  prove every group: List<Text> {
    if @cannot_upset(schema, running, requested, group, name)
        and trying.spares(after, schema, running, requested, other) {
      every field in group { is_same(after, @draft.values, field) }
    }
  } by {
    unfold trying.spares(after, schema, running, requested, other)
    prove not group.has(name)
    prove every field in group { is_same(after, trying.draft.values, field) }
  }
}

// Harmless changes that are applied stay so, since a search from another change can't upset them.
proof fn Search.keeps_harmless(
  self,
  after: Map<Text, Value>,
  schema: Schema<Value>,
  running: Map<Text, Value>,
  requested: Map<Text, Value>,
  changes: [Text],
  name: Str,
) {
  require applies_some(changes, running, requested, @draft.values)
  require changes.has(name) and every other in @open { changes.has(other) }
  require if is_same(@draft.values, requested, name) {
    identical(after, @draft.values)
  } else {
    @spares(after, schema, running, requested, name)
  }

  claim if applies_harmless(schema, running, requested, changes, @draft.values) {
    applies_harmless(schema, running, requested, changes, after)
  }

  if is_same(@draft.values, requested, name) { return }
  if not applies_harmless(schema, running, requested, changes, @draft.values) { return }

  prove every group: List<Text> {
    if is_harmless(group, schema, running, requested, changes) {
      @cannot_upset(schema, running, requested, group, name)
    }
  }
}
