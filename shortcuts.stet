// The two shortcuts by which readiness.stet passes over a set of components. Each is given the
// `needed` changes, which are the set's own, and `linked`, which has those and the free changes
// that are linked to them, in order. No others could affect the answer.

part of search

// The first shortcut. It's false if one search shows that no choice of the other changes makes the
// needed ones valid.
internal fn Search.may_fit(edit self, needed: [Text], linked: [Text], limit: SearchLimit) -> Bool {
  proved require @draft.schema.allows(@draft.running)
  proved require @draft.has_changes(needed) and @draft.has_changes(linked)
  claim if succeeds { Search.spend_try.calls.size <= min(limit, default_limit) }

  @open = Set.of(linked).difference(Set.of(needed))
  @draft.reset()
  for at, name in needed {
    invariant @draft.switched() == needed[..at]
    invariant applies_all(needed[..at], @draft.running, @draft.requested, @draft.values)

    @draft.switch(name)
  }

  prove every constraint in @draft.schema.constraints {
    constraint.is_met(@draft.values) or any name in constraint.field_names { needed.has(name) }
  } by {
    same_verdict(constraint, @draft.running)
  }

  // The search could spend all of its tries before it came to a constraint that nothing can mend.
  if @breaks_beyond_repair(@draft.schema.readers_of(needed)) { return false }

  proof suspects_all_readers(@draft.schema, @draft.switched())

  // This is only a shortcut, so it isn't worth a long search.
  @tries_left = min(limit, default_limit)
  @mend() is not :impossible
}

// Whether one of the suspects is broken, and reads no open change.
fn Search.breaks_beyond_repair(edit self, suspects: [Size]) -> Bool {
  proved require @draft.schema.is_safe_order(suspects)
  proved require every position, constraint in @draft.schema.constraints {
    constraint.is_met(@draft.values) or suspects.has(position)
  }

  for at, position in suspects {
    invariant every other, constraint in @draft.schema.constraints {
      constraint.is_met(@draft.values)
        or suspects[at..].has(other)
        or any name in constraint.field_names { @open.has(name) }
    }

    if @draft.schema.constraints[position].field_names.any(name => @open.has(name)) { continue }
    if not @draft.holds(position) { return true }
  }

  false
}

// The second shortcut, which says whether `mix` would apply the needed changes. They may fit, and
// yet lose their room to an earlier change, or not be found in time.
internal fn Search.would_apply(
  edit self,
  needed: [Text],
  linked: [Text],
  limit: SearchLimit,
) -> Bool {
  proved require @draft.schema.allows(@draft.running) and @draft.has_changes(linked)

  @decide_all(linked, limit)
  needed.all(name => @draft.is_applied(name))
}
