// The invariants and lemmas which show that a search never takes back changes that can't clash.

part of search

// Whether a search can't break a constraint that reads the group, as long as it leaves the group as
// it is.
spec fn Search.cannot_upset(self, group: [Text]) -> Bool {
  opaque
  every goal: Map<Text, Value> {
    if every name: Text {
      is_same(goal, @draft.values, name)
        or (not group.has(name)
          and @open.has(name)
          and is_either(goal, @draft.running, @draft.requested, name))
    } {
      meets_readers(@draft.schema, group, goal)
    }
  }
}

// Whether `after` leaves alone every group that the search can't upset.
spec fn Search.only_mends(self, after: Map<Text, Value>) -> Bool {
  opaque
  every group: List<Text> {
    if @cannot_upset(group) {
      every name in group { is_same(after, @draft.values, name) }
    }
  }
}

// The same, apart from the groups that have `name`, which is the change to make room for.
spec fn Search.only_makes_room(self, after: Map<Text, Value>, name: Str) -> Bool {
  opaque
  every group: List<Text> {
    if @cannot_upset(group) and not group.has(name) {
      every other in group { is_same(after, @draft.values, other) }
    }
  }
}

// Switching nothing leaves every group alone.
proof fn Search.upsets_nothing(self, after: Map<Text, Value>) {
  claim if every name: Text { is_same(after, @draft.values, name) } {
    @only_mends(after) and every name: Text { @only_makes_room(after, name) }
  }
}

// A search that has switched `name` can't upset any more groups, apart from those that have it.
proof fn Search.upsets_no_more(self, trying: Search<Value>, after: Map<Text, Value>, name: Str) {
  require trying.draft.has_inputs_of(@draft)
  require every other: Text {
    other == name or is_same(trying.draft.values, @draft.values, other)
  }

  require is_either(trying.draft.values, @draft.running, @draft.requested, name)
  require @open.has(name) and every other in trying.open { @open.has(other) }
  claim if trying.only_mends(after) { @only_makes_room(after, name) }

  prove every group: List<Text> {
    if @cannot_upset(group) and not group.has(name) { trying.cannot_upset(group) }
  }
}

// A broken constraint reads no group that the search can't upset, so none of those has its field.
proof fn Search.switches_to_mend(self, after: Map<Text, Value>, broken: Size, name: Str) {
  require broken < @draft.schema.constraints.size
  require @draft.schema.constraints[broken].field_names.has(name)
  require not @draft.schema.constraints[broken].is_met(@draft.values)
  claim if @only_makes_room(after, name) { @only_mends(after) }

  prove every group: List<Text> {
    if @cannot_upset(group) { not group.has(name) }
  }
}

// Harmless changes that are applied stay so, since a search from another change can't upset them.
proof fn Search.keeps_harmless(self, after: Map<Text, Value>, changes: [Text], name: Str) {
  require @draft.applies_some(changes)
  require changes.has(name) and every other in @open { changes.has(other) }
  require if is_same(@draft.values, @draft.requested, name) {
    identical(after, @draft.values)
  } else {
    @only_makes_room(after, name)
  }

  claim if @draft.applies_harmless(changes) {
    applies_harmless(@draft.schema, @draft.running, @draft.requested, changes, after)
  }

  if is_same(@draft.values, @draft.requested, name) { return }
  if not @draft.applies_harmless(changes) { return }

  prove every group: List<Text> {
    if is_harmless(group, @draft.schema, @draft.running, @draft.requested, changes) {
      @cannot_upset(group) and not group.has(name)
    }
  }
}
