// The invariants and lemmas which show that no valid pair of changes is left waiting.

part of search

// Whether the values are valid, and each open change is a real one.
spec fn Search.can_pair(self) -> Bool {
  @draft.is_at_rest() and @draft.is_valid() and every name in @open {
    @draft.schema.fields.has(name) and not is_same(@draft.running, @draft.requested, name)
  }
}

// Whether this is an earlier search, with some of its open changes applied.
spec fn Search.builds_on(self, earlier: Search<Value>) -> Bool {
  every name: Text {
    if @open.has(name) == earlier.open.has(name) {
      is_same(@draft.values, earlier.draft.values, name)
        and @undecided.has(name) == earlier.undecided.has(name)
    } else {
      earlier.open.has(name)
        and is_same(@draft.values, @draft.requested, name)
        and not @undecided.has(name)
    }
  }
}

// Whether applying two changes to the draft would break the constraint at this position.
spec fn Search.pair_breaks(self, position: Int, name: Str, partner: Str) -> Bool {
  opaque
  constraint = @draft.schema.constraints.get(position) else return false
  every goal: Map<Text, Value> {
    if every other in constraint.field_names {
      is_same(
        goal,
        if other == name or other == partner { @draft.requested } else { @draft.values },
        other,
      )
    } {
      not constraint.is_met(goal)
    }
  }
}

// Whether it would break any constraint.
spec fn Search.pair_clashes(self, name: Str, partner: Str) -> Bool {
  mixtures.pair_clashes(@draft.schema, @draft.requested, @draft.values, name, partner)
}

// Whether a change is linked to too many open ones to be in a group whose pairs are tried.
spec fn Search.is_crowded(self, name: Str) -> Bool {
  opaque
  every group: List<Text> {
    if group.has(name) and @draft.schema.separates(group, @open.keys()) {
      group.size > largest_paired_group
    }
  }
}

// Whether a change is decided, or is in too large a group, or clashes with each open partner.
spec fn Search.has_tried_pairs(self, name: Str) -> Bool {
  not @open.has(name)
    or @is_crowded(name)
    or every partner in @open { @pair_clashes(name, partner) }
}

// What's been tried still stands as long as nothing has changed.
proof fn Search.tries_carry_over(self, other: Search<Value>) {
  require other.draft.has_inputs_of(@draft)
  claim if identical(@open, other.open)
      and every name: Text { is_same(@draft.values, other.draft.values, name) } {
    every name: Text {
      if @has_tried_pairs(name) { other.has_tried_pairs(name) }
    }
  }
}

// A pair that breaks a constraint after some failed tries would have clashed before them.
proof fn Search.clashes_carry_over(self, later: Search<Value>, name: Str, partner: Str) {
  require later.draft.has_inputs_of(@draft)
  require every other: Text { is_same(later.draft.values, @draft.values, other) }
  claim every position, _ in @draft.schema.constraints {
    if later.pair_breaks(position, name, partner) { @pair_clashes(name, partner) }
  }
}

// A change's group holds it and all of its partners.
proof fn Search.links_partners(self, position: Size, name: Str, partners: Set<Text>) {
  require position < @draft.schema.constraints.size
    and @draft.schema.constraints[position].field_names.has(name)
  require every other in partners {
    other != name
      and @open.has(other)
      and @draft.schema.constraints[position].field_names.has(other)
  }

  claim partners.size < largest_paired_group or @is_crowded(name)

  prove every group: List<Text> {
    if group.has(name) and @draft.schema.separates(group, @open.keys()) {
      group.size > partners.size
    }
  } by {
    is_larger(group, partners, name)
  }
}

proof fn is_larger(group: [Text], members: Set<Text>, extra: Str) {
  claim if group.has(extra) and every name in members { name != extra and group.has(name) } {
    group.size > members.size
  } by {
    pigeonhole(members.keys(), name => name, group)
  }
}

// Applying two changes can only break their readers, and breaks those whatever other fields hold.
proof fn Search.only_pair_matters(self, after: Map<Text, Value>, name: Str, partner: Str) {
  require @draft.is_valid() and every other: Text {
    is_same(
      after,
      if other == name or other == partner { @draft.requested } else { @draft.values },
      other,
    )
  }

  claim every constraint in @draft.schema.constraints {
    constraint.is_met(after)
      or constraint.field_names.has(name)
      or constraint.field_names.has(partner)
  }

  claim every position, constraint in @draft.schema.constraints {
    constraint.is_met(after) or @pair_breaks(position, name, partner)
  }
}

// What's true of the search's result is still true once more of its open changes are applied.
proof fn Search.keeps_promises(self, searched: Search<Value>, changes: [Text]) {
  require searched.draft.has_inputs_of(@draft)
  require @builds_on(searched) and every name in searched.open { changes.has(name) }
  require searched.draft.applies_some(changes)
  require leaves_only(
    searched.open, @draft.schema, searched.draft.values, @draft.requested, changes,
  )
  require favors_earlier(
    @draft.schema,
    @draft.running,
    @draft.requested,
    changes,
    searched.mixture(),
  )
  require searched.draft.applies_harmless(changes)
  claim @draft.applies_some(changes)
  claim leaves_only(@open, @draft.schema, @draft.values, @draft.requested, changes)
  claim favors_earlier(@draft.schema, @draft.running, @draft.requested, changes, @mixture())
  claim @draft.applies_harmless(changes)
}

// Only open changes can still be applied, so it's enough to have tried the pairs of those.
proof fn Search.has_no_pair_left(self, changes: [Text]) {
  require every name in @open { changes.has(name) }
  require leaves_only(@open, @draft.schema, @draft.values, @draft.requested, changes)
  claim if every name in changes { @has_tried_pairs(name) } {
    leaves_no_pair(@draft.schema, @draft.requested, changes, @draft.values)
  }

  prove every group: List<Text> {
    if @draft.schema.separates(group, changes) { @draft.schema.separates(group, @open.keys()) }
  }

  // A change that's been ruled out clashes with any other.
  prove every name in changes {
    @open.has(name)
      or is_same(@draft.values, @draft.requested, name)
      or every other in changes { @pair_clashes(name, other) and @pair_clashes(other, name) }
  }

  prove every name in changes {
    if @has_tried_pairs(name) {
      @is_crowded(name)
        or is_applied_or_stuck(@draft.schema, @draft.requested, changes, @draft.values, name)
    }
  }
}
