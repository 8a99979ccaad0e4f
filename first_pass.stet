// Applies every change that has no part in a clash, so that the search needn't find those.

part proofs/first_pass

import ./draft { Draft }
import ./mixtures {
  applies_all, applies_harmless, applies_some, are_changes, is_same, same_verdict,
}
import ./schema { Schema }

// Applies all of the changes, and then takes back those that a broken constraint reads, until none
// is broken. That takes no search, so the limit only matters to the changes that are taken back.
internal fn avoid_clashes<Value: Owned + Copy + Equal>(
  schema: Schema<Value>,
  running: Map<Text, Value>,
  requested: Map<Text, Value>,
  changes: [Text],
  edit draft: Draft<Value>,
) {
  proved require schema.allows(running) and are_changes(changes, schema, running, requested)
  proved require draft.is_blank(schema, running, requested)
  claim draft.is_at_rest(schema, running, requested)
  claim schema.allows(draft.values) and applies_some(changes, running, requested, draft.values)
  claim applies_harmless(schema, running, requested, changes, draft.values)
  claim terminates

  for at, name in changes {
    invariant applies_all(changes[..at], running, requested, draft.values)
    invariant draft.is_at_rest(schema, running, requested)

    draft.switch(name)
    draft.keep_switches()
  }

  // A constraint can only be broken if it's among the suspects.
  var suspects = schema.readers_of(changes)
  var applied = Set.of(changes)
  while not suspects.is_empty() {
    invariant draft.is_at_rest(schema, running, requested)
    invariant applies_just(applied, running, requested, draft.values)
    invariant every name in applied { changes.has(name) }
    invariant applies_harmless(schema, running, requested, changes, draft.values)
    invariant schema.is_safe_order(suspects)
    invariant every position in suspects { position < schema.constraints.size }
    invariant every position, constraint in schema.constraints {
      constraint.is_met(draft.values) or suspects.has(position)
    }

    decreases (applied.size, suspects.size)

    // Once one of its fields is taken back, a constraint waits for the next pass, since an earlier
    // one that it relies on may now be broken.
    var disturbed = Set<Size>()
    spec applied_before = applied.size
    for at, position in suspects {
      invariant draft.is_at_rest(schema, running, requested)
      invariant applies_just(applied, running, requested, draft.values)
      invariant every name in applied { changes.has(name) }
      invariant applies_harmless(schema, running, requested, changes, draft.values)
      invariant applied.size < applied_before
        or (applied.size == applied_before and disturbed.is_empty())
      invariant schema.has_dependents_in(disturbed)
      invariant every other in disturbed { other < schema.constraints.size }
      invariant every other, constraint in schema.constraints {
        constraint.is_met(draft.values) or suspects[at..].has(other) or disturbed.has(other)
      }

      // This is the only suspect that the next pass of this loop leaves behind.
      prove every other in suspects[at..] { other == position or suspects[at + 1..].has(other) }
      if disturbed.has(position) or draft.holds(position) { continue }

      spec before = draft.values
      fields = schema.constraints[position].fields
      take_back(schema, running, requested, fields, edit draft, edit applied, edit disturbed)
      prove every name in fields { is_same(draft.values, running, name) }
      proof same_verdict(schema.constraints[position], running)
      prove schema.constraints[position].is_met(draft.values)
      proof takes_no_harmless(schema, running, requested, changes, before, draft.values, position)
    }

    suspects = disturbed.keys().sorted()
  }
}

// Takes back those of the named changes that are applied, and adds their readers to `disturbed`.
fn take_back<Value: Owned + Copy + Equal>(
  schema: Schema<Value>,
  running: Map<Text, Value>,
  requested: Map<Text, Value>,
  names: [Text],
  edit draft: Draft<Value>,
  edit applied: Set<Text>,
  edit disturbed: Set<Size>,
) {
  proved require draft.is_at_rest(schema, running, requested)
  proved require every name in applied {
    schema.fields.has(name) and is_same(draft.values, requested, name)
  }

  claim draft.is_at_rest(schema, running, requested)
  claim every position in disturbed {
    (old disturbed).has(position) or position < schema.constraints.size
  }

  claim every name: Text {
    applied.has(name) == ((old applied).has(name) and not names.has(name))
      and is_same(
        draft.values,
        if (old applied).has(name) and names.has(name) { running } else { old draft.values },
        name,
      )
  }

  claim applied.size < old applied.size
    or (applied.size == old applied.size and disturbed.size == old disturbed.size)
  claim every position in old disturbed { disturbed.has(position) }
  claim if schema.has_dependents_in(old disturbed) { schema.has_dependents_in(disturbed) }
  claim every position, constraint in schema.constraints {
    disturbed.has(position)
      or constraint.is_met(draft.values) == constraint.is_met(old draft.values)
  }

  for at, name in names {
    invariant draft.is_at_rest(schema, running, requested)
    invariant if schema.has_dependents_in(old disturbed) { schema.has_dependents_in(disturbed) }
    invariant every other: Text {
      applied.has(other) == ((old applied).has(other) and not names[..at].has(other))
        and is_same(
          draft.values,
          if (old applied).has(other) and names[..at].has(other) {
            running
          } else {
            old draft.values
          },
          other,
        )
    }

    if not applied.swap_remove(name) { continue }
    draft.switch(name)
    draft.keep_switches()
    disturbed.extend(schema.fields[name].constraints)
  }

  prove every position, constraint in schema.constraints {
    disturbed.has(position)
      or every name in constraint.fields { is_same(draft.values, old draft.values, name) }
  }
}
