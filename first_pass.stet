// Applies every change that has no part in a clash, so that the search needn't find those.

part proofs/first_pass

import ./draft { Draft }
import ./mixtures { applies_all, applies_harmless, applies_some, is_same, same_verdict }
import ./schema { Schema }

// Applies all of the changes, and then takes back those that a broken constraint reads, until none
// is broken. That takes no search, so the limit only matters to the changes that are taken back.
internal fn avoid_clashes<Value: Owned + Copy + Equal>(changes: [Text], edit draft: Draft<Value>) {
  proved require draft.schema.allows(draft.running) and draft.has_changes(changes)
  proved require draft.is_blank()
  claim draft.is_at_rest()
  claim draft.is_valid() and draft.applies_some(changes)
  claim draft.applies_harmless(changes)
  claim terminates

  for at, name in changes {
    invariant applies_all(changes[..at], draft.running, draft.requested, draft.values)
    invariant draft.is_at_rest()

    draft.switch(name)
    draft.keep_switches()
  }

  // A constraint can only be broken if it's among the suspects.
  var suspects = draft.schema.readers_of(changes)
  var applied = Set.of(changes)
  while not suspects.is_empty() {
    invariant draft.is_at_rest()
    invariant applies_just(applied, draft.running, draft.requested, draft.values)
    invariant every name in applied { changes.has(name) }
    invariant draft.applies_harmless(changes)
    invariant draft.schema.is_safe_order(suspects)
    invariant every position in suspects { position < draft.schema.constraints.size }
    invariant every position, constraint in draft.schema.constraints {
      constraint.is_met(draft.values) or suspects.has(position)
    }

    decreases (applied.size, suspects.size)

    // Once one of its fields is taken back, a constraint waits for the next pass, since an earlier
    // one that it relies on may now be broken.
    var disturbed = Set<Size>()
    spec applied_before = applied.size
    for at, position in suspects {
      invariant draft.is_at_rest()
      invariant applies_just(applied, draft.running, draft.requested, draft.values)
      invariant every name in applied { changes.has(name) }
      invariant draft.applies_harmless(changes)
      invariant applied.size < applied_before
        or (applied.size == applied_before and disturbed.is_empty())
      invariant draft.schema.has_dependents_in(disturbed)
      invariant every other in disturbed { other < draft.schema.constraints.size }
      invariant every other, constraint in draft.schema.constraints {
        constraint.is_met(draft.values) or suspects[at..].has(other) or disturbed.has(other)
      }

      // This is the only suspect that the next pass of this loop leaves behind.
      prove every other in suspects[at..] { other == position or suspects[at + 1..].has(other) }
      if disturbed.has(position) or draft.holds(position) { continue }

      spec before = draft.values
      spec were_applied = applied
      names = draft.schema.constraints[position].field_names
      take_back(names, edit draft, edit applied, edit disturbed)

      // Taking changes back applies no new one.
      prove every name in applied { were_applied.has(name) }
      prove every name in names { is_same(draft.values, draft.running, name) }
      proof same_verdict(draft.schema.constraints[position], draft.running)
      prove draft.schema.constraints[position].is_met(draft.values)
      proof takes_no_harmless(
        draft.schema, draft.running, draft.requested, changes, before, draft.values, position,
      )
    }

    suspects = disturbed.keys().sorted()
  }
}

// Takes back those of the named changes that are applied, and adds their readers to `disturbed`.
fn take_back<Value: Owned + Copy + Equal>(
  names: [Text],
  edit draft: Draft<Value>,
  edit applied: Set<Text>,
  edit disturbed: Set<Size>,
) {
  proved require draft.is_at_rest()
  proved require every name in applied {
    draft.schema.fields.has(name) and is_same(draft.values, draft.requested, name)
  }

  claim draft.is_at_rest()
  claim every position in disturbed {
    (old disturbed).has(position) or position < draft.schema.constraints.size
  }

  claim every name: Text {
    applied.has(name) == ((old applied).has(name) and not names.has(name))
      and is_same(
        draft.values,
        if (old applied).has(name) and names.has(name) { draft.running } else { old draft.values },
        name,
      )
  }

  claim applied.size < old applied.size
    or (applied.size == old applied.size and disturbed.size == old disturbed.size)
  claim every position in old disturbed { disturbed.has(position) }
  claim if draft.schema.has_dependents_in(old disturbed) {
    draft.schema.has_dependents_in(disturbed)
  }

  claim every position, constraint in draft.schema.constraints {
    disturbed.has(position)
      or constraint.is_met(draft.values) == constraint.is_met(old draft.values)
  }

  for at, name in names {
    invariant draft.is_at_rest()
    invariant if draft.schema.has_dependents_in(old disturbed) {
      draft.schema.has_dependents_in(disturbed)
    }

    invariant every other: Text {
      applied.has(other) == ((old applied).has(other) and not names[..at].has(other))
        and is_same(
          draft.values,
          if (old applied).has(other) and names[..at].has(other) {
            draft.running
          } else {
            old draft.values
          },
          other,
        )
    }

    if not applied.swap_remove(name) { continue }
    draft.switch(name)
    draft.keep_switches()
    disturbed.extend(draft.schema.fields[name].constraints)
  }

  prove every position, constraint in draft.schema.constraints {
    disturbed.has(position)
      or every name in constraint.field_names { is_same(draft.values, old draft.values, name) }
  }
}
