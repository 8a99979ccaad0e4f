// Says whether `mix` would apply the changes that some components need, with far less work than it
// takes to find all that it would apply.

part of search

// `changes` has the `needed` ones and those that are linked to them, in order. No others could
// affect the answer. One search can be asked many times, and then shares its copies of the values.
internal fn Search.would_apply(
  edit self,
  changes: [Text],
  needed: [Text],
  limit: SearchLimit,
) -> Bool {
  proved require @draft.schema.allows(@draft.running)
  proved require @draft.has_changes(changes)
  proved require @draft.has_changes(needed)

  // This is only a shortcut, so it isn't worth a long search.
  tries = min(limit, default_limit)
  if @rules_out(changes, needed, tries) { return false }

  // They may be valid, and yet lose their room to an earlier change, or not be found in time.
  @decide_all(changes, limit)
  needed.all(name => @draft.is_applied(name))
}

// Whether one search shows that no choice of the other changes makes the needed ones valid.
fn Search.rules_out(edit self, changes: [Text], needed: [Text], limit: SearchLimit) -> Bool {
  proved require @draft.schema.allows(@draft.running)
  proved require @draft.has_changes(changes)
  proved require @draft.has_changes(needed)
  claim if succeeds { Search.spend_try.calls.size <= limit }

  @open = Set.of(changes).difference(Set.of(needed))
  @draft.reset()
  for at, name in needed {
    invariant @draft.switched() == needed[..at]
    invariant applies_all(needed[..at], @draft.running, @draft.requested, @draft.values)

    @draft.switch(name)
  }

  prove every constraint in @draft.schema.constraints {
    constraint.is_met(@draft.values) or any name in constraint.fields { needed.has(name) }
  } by {
    same_verdict(constraint, @draft.running)
  }

  // The search could spend all of its tries before it came to a constraint that nothing can mend.
  if @breaks_beyond_repair(@draft.schema.readers_of(needed)) { return true }

  proof suspects_all_readers(@draft.schema, @draft.switched())
  @tries_left = limit
  @mend() is :impossible
}

// Whether one of the suspects is broken, and reads no open change.
fn Search.breaks_beyond_repair(edit self, suspects: [Size]) -> Bool {
  proved require @draft.schema.is_safe_order(suspects)
  proved require every position, constraint in @draft.schema.constraints {
    constraint.is_met(@draft.values) or suspects.has(position)
  }

  for at, position in suspects {
    invariant every other, constraint in @draft.schema.constraints {
      constraint.is_met(@draft.values)
        or suspects[at..].has(other)
        or any name in constraint.fields { @open.has(name) }
    }

    if @draft.schema.constraints[position].fields.any(name => @open.has(name)) { continue }
    if not @draft.holds(position) { return true }
  }

  false
}
