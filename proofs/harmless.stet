// The invariants and lemmas which show that a search never takes back changes that can't clash.

part of search

// Whether a search from `name` can't break a constraint that reads the group, as long as it leaves
// the group as it is.
spec fn Search.cannot_upset(self, group: [Text], name: Str) -> Bool {
  opaque
  not group.has(name) and every goal: Map<Text, Value> {
    if every other: Text {
      is_same(goal, @draft.values, other)
        or (not group.has(other)
          and (other == name or @open.has(other))
          and is_either(goal, @draft.running, @draft.requested, other))
    } {
      meets_readers(@draft.schema, group, goal)
    }
  }
}

// Whether `after` leaves alone every group that a search from `name` can't upset.
spec fn Search.spares(self, after: Map<Text, Value>, name: Str) -> Bool {
  opaque
  every group: List<Text> {
    if @cannot_upset(group, name) {
      every field in group { is_same(after, @draft.values, field) }
    }
  }
}

// Switching just `name` spares every such group.
proof fn Search.spares_at_first(self, after: Map<Text, Value>, name: Str) {
  claim if every other: Text { other == name or is_same(after, @draft.values, other) } {
    @spares(after, name)
  }
}

// Closing changes doesn't widen what a search may do.
proof fn Search.spares_from(self, start: Search<Value>, after: Map<Text, Value>, name: Str) {
  require start.draft.has_inputs_of(@draft)
  require identical(start.draft.values, @draft.values)
    and every field in start.open { @open.has(field) }
  claim if start.spares(after, name) { @spares(after, name) }
}

// A broken constraint reads no such group, so the search that mends it spares them too.
proof fn Search.spares_while_mending(
  self,
  tried: Map<Text, Value>,
  trying: Search<Value>,
  after: Map<Text, Value>,
  name: Str,
  broken: Size,
  other: Str,
) {
  require trying.draft.has_inputs_of(@draft)
  require every field: Text { field == name or is_same(tried, @draft.values, field) }
  require is_either(tried, @draft.running, @draft.requested, name)
  require every field: Text { is_same(trying.draft.values, tried, field) }
  require @open.has(other) and every field in trying.open { @open.has(field) }
  require broken < @draft.schema.constraints.size
    and @draft.schema.constraints[broken].fields.has(other)
  require not @draft.schema.constraints[broken].is_met(tried)
  claim if trying.spares(after, other) { @spares(after, name) }

  prove every group: List<Text> {
    if @cannot_upset(group, name) { meets_readers(@draft.schema, group, tried) }
  }

  prove every group: List<Text> {
    if @cannot_upset(group, name) { trying.cannot_upset(group, other) }
  }

  prove every group: List<Text> {
    if @cannot_upset(group, name) and trying.spares(after, other) {
      every field in group { is_same(after, @draft.values, field) }
    }
  } by {
    unfold trying.spares(after, other)
    prove not group.has(name)
    prove every field in group { is_same(after, trying.draft.values, field) }
  }
}

// Harmless changes that are applied stay so, since a search from another change can't upset them.
proof fn Search.keeps_harmless(self, after: Map<Text, Value>, changes: [Text], name: Str) {
  require @draft.applies_some(changes)
  require changes.has(name) and every other in @open { changes.has(other) }
  require if is_same(@draft.values, @draft.requested, name) {
    identical(after, @draft.values)
  } else {
    @spares(after, name)
  }

  claim if @draft.applies_harmless(changes) {
    applies_harmless(@draft.schema, @draft.running, @draft.requested, changes, after)
  }

  if is_same(@draft.values, @draft.requested, name) { return }
  if not @draft.applies_harmless(changes) { return }

  prove every group: List<Text> {
    if is_harmless(group, @draft.schema, @draft.running, @draft.requested, changes) {
      @cannot_upset(group, name)
    }
  }
}
