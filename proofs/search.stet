// The invariants and lemmas which show that the search finds the best valid mixture.

part of search

// Whether a field has a running value and a requested one, and `values` gives it one of them.
spec fn is_either<Value: Owned + Copy + Equal>(
  values: Map<Text, Value>,
  running: Map<Text, Value>,
  requested: Map<Text, Value>,
  name: Str,
) -> Bool {
  running.has(name)
    and requested.has(name)
    and (is_same(values, running, name) or is_same(values, requested, name))
}

// Whether each open change is to a declared field, which has one of its two values.
spec fn Search.can_switch_open(self) -> Bool {
  every name in @open {
    @draft.schema.fields.has(name)
      and is_either(@draft.values, @draft.running, @draft.requested, name)
  }
}

// Whether `goal` is these values with some of the open changes switched.
spec fn Search.can_reach(self, goal: Map<Text, Value>) -> Bool {
  every name: Text {
    is_same(goal, @draft.values, name)
      or (@open.has(name) and is_either(goal, @draft.running, @draft.requested, name))
  }
}

// Whether a change is applied, and can no longer be taken back.
spec fn Search.keeps(self, name: Str) -> Bool {
  not @open.has(name) and is_same(@draft.values, @draft.requested, name)
}

// Whether the values are a valid mixture, and the other fields are as their comments say.
spec fn Search.is_sound(self, changes: [Text]) -> Bool {
  @draft.has_changes(changes)
    and @draft.is_at_rest()
    and @draft.is_valid()
    and @draft.applies_some(changes)
    and (every name in @open { @undecided.has(name) })
    and (every name in @undecided { changes.has(name) })
    and every at, name in changes { at < @kept_until or not @keeps(name) }
}

// Whether no valid mixture has all the changes that are kept, and one that's been ruled out.
spec fn Search.rules_out_rightly(self, changes: [Text]) -> Bool {
  opaque
  every goal: Map<Text, Value> {
    if @draft.schema.allows(goal)
        and applies_some(changes, @draft.running, @draft.requested, goal)
        and every name in changes { not @keeps(name) or is_same(goal, @draft.requested, name) } {
      @can_reach(goal)
    }
  }
}

// Whether each change that's been decided is kept, or can't go with the earlier ones that are.
spec fn Search.is_in_order(self, changes: [Text]) -> Bool {
  opaque
  every at, name in changes {
    @undecided.has(name) or @keeps(name) or every goal: Map<Text, Value> {
      if @draft.schema.allows(goal)
          and applies_some(changes, @draft.running, @draft.requested, goal)
          and every earlier in changes[..at] {
            not @keeps(earlier) or is_same(goal, @draft.requested, earlier)
          } {
        not is_same(goal, @draft.requested, name)
      }
    }
  }
}

internal spec fn Search.mixture(self) -> Mixture<Value> {
  Mixture { values: @draft.values, undecided: @undecided }
}

spec fn Search.has_closed(self, done: Progress) -> Bool {
  done.closed == 0
    or (@draft.schema.constraints.get(done.position) is some(constraint)
      and done.closed <= constraint.field_names.size
      and every name in constraint.field_names[..done.closed] { not @open.has(name) })
}

// From the start of a trail, every reader of its fields is a suspect.
proof fn suspects_all_readers<Value: Owned + Copy + Equal>(
  schema: Schema<Value>,
  switched: [Text],
) {
  claim every position, constraint in schema.constraints {
    every name in constraint.field_names {
      not switched.has(name) or is_suspect(schema, switched, Place {}, position)
    }
  }
}

// A mixture that has all that's kept after one change's turn has all that was kept before it.
proof fn Search.still_rules_out_rightly(self, after: Search<Value>, changes: [Text], name: Str) {
  require after.draft.has_inputs_of(@draft) and changes.has(name) and @open.has(name)
  require @can_reach(after.draft.values)
  require every other: Text { other == name or after.open.has(other) == @open.has(other) }
  require after.open.has(name) or after.keeps(name) or every goal: Map<Text, Value> {
    if @draft.schema.allows(goal) and @can_reach(goal) { is_same(goal, after.draft.values, name) }
  }

  require every other in @open {
    is_either(@draft.values, @draft.running, @draft.requested, other)
  }

  claim if @rules_out_rightly(changes) { after.rules_out_rightly(changes) }

  prove every other in changes { not @keeps(other) or after.keeps(other) }
}

// What the search's invariants say about its result.
proof fn Search.ends_well(self, changes: [Text]) {
  require @is_sound(changes)
  claim if @rules_out_rightly(changes) {
    leaves_only(@open, @draft.schema, @draft.values, @draft.requested, changes)
  }

  claim if @is_in_order(changes) {
    favors_earlier(@draft.schema, @draft.running, @draft.requested, changes, @mixture())
  }
}

// Switching a broken constraint's field makes a suspect of that one again, and of any that it
// breaks.
proof fn passes_suspects_on<Value: Owned + Copy + Equal>(
  before: Draft<Value>,
  after: Draft<Value>,
  broken: Suspect,
  name: Str,
) {
  spec schema = before.schema

  require broken.position < schema.constraints.size and broken.next.step < before.switched().size
  require schema.constraints[broken.position].field_names.has(name)
  require every other: Text { other == name or is_same(after.values, before.values, other) }
  require after.switched() == before.switched() + [name]
  require every position, constraint in schema.constraints {
    constraint.is_met(before.values)
      or position == broken.position
      or is_suspect(schema, before.switched(), broken.next, position)
  }

  claim every position, constraint in schema.constraints {
    constraint.is_met(after.values) or is_suspect(schema, after.switched(), broken.next, position)
  }
}

// If a mixture switches `name` and none of the fields left out, the next search looks for it.
proof fn Search.looks_for_the_rest(self, trying: Search<Value>, left_out: [Text], name: Str) {
  require @can_switch_open() and @open.has(name)
  require trying.draft.has_inputs_of(@draft) and trying.draft.switches(@draft, [name])
  require every other in trying.open { @open.has(other) }
  require every other in @open {
    other == name or trying.open.has(other) or left_out.has(other)
  }

  claim trying.can_switch_open()
  claim is_either(trying.draft.values, @draft.running, @draft.requested, name)
  claim every goal: Map<Text, Value> {
    if @can_reach(goal) and every other in left_out { is_same(goal, @draft.values, other) } {
      is_same(goal, @draft.values, name) or trying.can_reach(goal)
    }
  }
}
