// Finds the set of components to restart next. A set is ready if restarting just those components
// would apply every pending change that needs any of them.
//
// Only `is_ready` decides that a set is ready, by working out its whole restart. That's slow, so
// `passes_shortcuts` first weeds out the sets that aren't.

part of reconfig

// A stage whose fields aren't known yet.
data ReadySet { components: List<Text>, is_marked: Bool }

// Returns the smallest ready set of components that's considered.
fn Settings.smallest_ready(self, spared: [Text]) -> ReadySet? {
  claim if result is some(ReadySet { components, .. }) {
    @may_schedule(components, spared) and @is_ready(components)
  }

  claim if result is none and spared.is_empty() { @pending.is_empty() }

  // Even with something spared, a schedule goes on for as long as any group is independent.
  claim result is not none
    or every group in units.groups(@pending_fields(), Set.of(@restarts()), spared) {
      not units.is_independent(group.components, @pending_fields(), Set.of(@restarts()))
    }

  listed = Set.of(@restarts())
  groups = units.groups(@pending_fields(), listed, spared)
  prove if listed.is_empty() { @pending.is_empty() } by {
    prove every name, _ in @pending {
      every component in @schema.fields[name].components { listed.has(component) }
    }
  }

  // All of the shortcuts share one search, and so its copies of the values.
  var search = Search.new(@schema, @running, @requested)
  for smaller in 0..listed.size {
    // It never gets past the size of an independent group.
    invariant every group in groups {
      group.components.size > smaller
        or not units.is_independent(group.components, @pending_fields(), listed)
    }

    candidates = units.considered(groups, smaller + 1)
    if @first_ready(edit search, candidates, listed) is some(ready) { return ready }
  }

  prove not spared.is_empty() or groups.size == 0 or groups[0].components.size <= listed.size
  none
}

// Returns the first of the candidates that's ready.
fn Settings.first_ready(
  self,
  edit search: Search<Value>,
  candidates: [units.Candidate],
  listed: Set<Text>,
) -> ReadySet? {
  proved require search.draft.is_of(@schema, @running, @requested)
  proved require every candidate in candidates {
    candidate.is_independent
      or not units.is_independent(candidate.components, @pending_fields(), listed)
  }

  claim if result is some(ReadySet { components, .. }) {
    @is_ready(components) and every name in components {
      listed.position(name) is some(at)
        and any candidate in candidates { candidate.components.has(at) }
    }
  } else {
    // A whole group that nothing links to any other component is never passed over.
    every candidate in candidates {
      not units.is_independent(candidate.components, @pending_fields(), listed)
    }
  }

  for tried, candidate in candidates {
    invariant every earlier in candidates[..tried] {
      not units.is_independent(earlier.components, @pending_fields(), listed)
    }

    components = candidate.components.map(at => copy listed.key_at(at))
    proof @whole_group_is_independent(candidate.components, @pending_fields(), listed, components)

    // An independent group is always ready, so the shortcuts would be wasted on it.
    is_promising = candidate.is_independent or @passes_shortcuts(edit search, components)
    if is_promising and @is_ready(components) {
      return ReadySet { components, is_marked: candidate.is_marked }
    }
  }

  none
}

// Gives the answer of `is_ready` for far less work, as it leaves out the changes that aren't linked
// to these components' own. That the two agree is only tested.
fn Settings.passes_shortcuts(self, edit search: Search<Value>, components: [Text]) -> Bool {
  proved require search.draft.is_of(@schema, @running, @requested)

  needed = @pending.keys().filter(name => @schema.fields[name].needs_any(components))
  linked = @schema.linked_to(
    needed,
    name => @pending.has(name) and @schema.fields[name].can_change(components),
  )

  search.may_fit(needed, linked, @search_limit)
    and search.would_apply(needed, linked, @search_limit)
}

// Decides whether a set is ready, from the very mixture that its restart would run.
fn Settings.is_ready(self, components: [Text]) -> Bool {
  claim if @is_independent(components) { result }

  mixture = @mixture(@requested, components)
  prove every group: List<Text> {
    if @frees_whole_group(components, group) {
      every name in group { is_same(mixture.values, @requested, name) }
    }
  } by {
    @whole_group_is_harmless(
      components,
      group,
      free_changes(@schema, @running, @requested, components),
    )
  }

  @pending.all((name, change) => {
    not @schema.fields[name].needs_any(components) or mixture.values[name] == change.value
  })
}

fn Settings.pending_fields(self) -> List<declared.Field> {
  @pending.keys().map(name => @schema.fields[name])
}
