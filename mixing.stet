// Chooses which changes to apply, so that the mixture of old and new values is valid and nothing
// waits that doesn't have to.
//
// It starts from the running values, which are valid, and applies one change at a time. If that
// breaks a constraint, only another change to one of that constraint's fields can mend it, so it
// tries each of those in turn. That finds changes which are only valid together, such as a minimum
// and a maximum, and never looks at fields that have nothing to do with the clash.

import ./schema { Constraint, Schema }

// How many combinations to try for each change. It also limits the depth of the recursion.
pub type SearchLimit = Int where it >= 1

internal data Mixture<Value: Owned + Copy + Equal> {
  values: Map<Text, Value>,
  // The changes that are held back because the search reached its limit.
  undecided: Set<Text>,
}

// Gives as many of the fields in `changes` their requested values as the constraints allow. Earlier
// ones are tried first. `running` has to be valid, and `requested` has to have every field.
internal fn mix<Value: Owned + Copy + Equal>(
  schema: Schema<Value>,
  running: Map<Text, Value>,
  requested: Map<Text, Value>,
  changes: [Text],
  limit: SearchLimit,
) -> Mixture<Value> {
  proved require schema.allows(running)
  proved require every name in changes {
    running.has(name) and requested.has(name) and schema.fields.has(name)
  }

  claim schema.allows(result.values) and applies_some(changes, running, requested, result.values)

  // No valid mixture applies more, apart from the undecided changes.
  claim leaves_only(result.undecided, schema, result.values, requested, changes)

  // If the changes are valid all together, then they're all applied.
  claim every goal: Map<Text, Value> {
    if schema.allows(goal) and applies_all(changes, running, requested, goal) {
      applies_all(changes, running, requested, result.values)
    }
  }

  claim terminates

  // When nothing clashes, the limit mustn't matter.
  var all_applied = copy running
  for at, name in changes {
    invariant applies_all(changes[..at], running, requested, all_applied)

    all_applied[name] = requested[name]
  }

  if schema.first_broken(all_applied) is none {
    return Mixture { values: all_applied, undecided: Set() }
  }

  prove every goal: Map<Text, Value> {
    if applies_all(changes, running, requested, goal) { not schema.allows(goal) }
  }

  var search = Search { values: running, open: Set.of(changes), tries_left: 0 }
  loop {
    invariant schema.allows(search.values)
    invariant every name in search.open { changes.has(name) }
    invariant applies_some(changes, running, requested, search.values)
    invariant leaves_only(search.open, schema, search.values, requested, changes)
    decreases search.open.size

    open_before = search.open.size
    for name in changes {
      invariant search.open.size <= open_before
      invariant schema.allows(search.values)
      invariant every other in search.open { changes.has(other) }
      invariant applies_some(changes, running, requested, search.values)
      invariant leaves_only(search.open, schema, search.values, requested, changes)

      search.decide(schema, requested, name, limit)
    }

    // Deciding one change can make another easy, so those that reached the limit get another turn.
    if search.open.size == open_before { break }
  }

  Mixture { values: search.values, undecided: search.open }
}

type Search<Value: Owned + Copy + Equal> {
  values: Map<Text, Value>,
  // The changes that have been neither applied nor ruled out.
  open: Set<Text>,
  tries_left: Int,
}

type Attempt = applied | impossible | gave_up

// Applies an open change or rules it out, unless that takes more tries than the limit. One that's
// ruled out stays so, since applying other changes only leaves fewer combinations.
fn Search.decide(
  edit self,
  schema: Schema<Value>,
  requested: Map<Text, Value>,
  name: Str,
  limit: SearchLimit,
) {
  proved require schema.allows(@values) and @is_ready(schema, requested)
  claim schema.allows(@values)
  claim @open.size <= old @open.size and (old self).can_reach(@values, requested)

  // A change is only ruled out if no valid mixture has it.
  claim every goal: Map<Text, Value> {
    if schema.allows(goal) and (old self).can_reach(goal, requested) {
      every other in old @open {
        @open.has(other) or is_same(@values, requested, other) or is_same(goal, @values, other)
      }
    }
  }

  claim every other in @open { (old @open).has(other) }

  if not @open.swap_remove(name) { return }
  @tries_left = limit
  if @try_apply(schema, requested, name, []) is :gave_up { @open.add(name) }
}

// Applies the change to `name`, along with any open changes that it needs, or else leaves the
// values and the open changes as they were. `unchecked` has the position of every constraint that
// may be broken, apart from those that read `name`.
fn Search.try_apply(
  edit self,
  schema: Schema<Value>,
  requested: Map<Text, Value>,
  name: Str,
  unchecked: [Size],
) -> Attempt {
  proved require @is_ready(schema, requested) and not @open.has(name)
  proved require @values.has(name) and requested.has(name) and schema.fields.has(name)
  proved require every position, constraint in schema.constraints {
    constraint.is_met(@values) or unchecked.has(position) or constraint.fields.has(name)
  }

  claim if result is :applied {
    schema.allows(@values) and is_same(@values, requested, name) and every other: Text {
      if (old @open).has(other) and not @open.has(other) {
        is_same(@values, requested, other)
      } else {
        other == name or is_same(@values, old @values, other)
      }
    }
  } else {
    every other: Text {
      is_same(@values, old @values, other) and @open.has(other) == (old @open).has(other)
    }
  }

  claim every other in @open { (old @open).has(other) }

  // It only says that a change is impossible if no choice of the open changes makes it valid.
  claim if result is :impossible {
    every goal: Map<Text, Value> {
      if is_same(goal, requested, name) and every other: Text {
        other == name
          or is_same(goal, old @values, other)
          or ((old @open).has(other) and is_same(goal, requested, other))
      } {
        not schema.allows(goal)
      }
    }
  }

  claim @open.size <= old @open.size
  decreases @open.size

  if @tries_left == 0 { return :gave_up }
  @tries_left -= 1

  previous = replace(edit @values[name], requested[name])
  suspects = unchecked + schema.fields[name].constraints

  // The change can only have broken the constraints that read its field.
  prove every position, constraint in schema.constraints {
    constraint.is_met(@values) or suspects.has(position)
  }

  broken_at = suspects.find_where(position => not schema.constraints[position].holds(@values))
    else return :applied

  spec tried = @values
  prove every position, constraint in schema.constraints {
    constraint.is_met(tried) or suspects[broken_at..].has(position)
  }

  // A change that didn't help stays out while the rest are tried, so no combination is tried twice.
  var attempt = Attempt.impossible, left_out = List<Text>()
  broken = schema.constraints[suspects[broken_at]]
  for at, other in broken.fields {
    invariant every field in broken.fields[..at] { not @open.has(field) }
    invariant every goal: Map<Text, Value> {
      if schema.allows(goal) and every field: Text {
        is_same(goal, tried, field) or ((old @open).has(field) and is_same(goal, requested, field))
      } {
        every field in left_out { is_same(goal, tried, field) }
      }
    }

    invariant attempt is :impossible
    invariant every field: Text { is_same(@values, tried, field) }
    invariant every field: Text {
      (old @open).has(field) == (@open.has(field) or left_out.has(field))
    }

    invariant every field in left_out { not @open.has(field) }
    invariant @open.size + left_out.size <= old @open.size

    if not @open.swap_remove(other) { continue }

    // allow(deep-input): each level uses up one of the tries, which the caller limits.
    attempt = @try_apply(schema, requested, other, suspects[broken_at + 1..])
    if attempt is :applied { break }
    left_out.push(other)
    if attempt is :gave_up { break }
  }

  // With all of its open fields left out, the broken constraint can't be mended.
  prove if attempt is :impossible {
    every goal: Map<Text, Value> {
      if schema.allows(goal) and every field: Text {
        is_same(goal, tried, field) or ((old @open).has(field) and is_same(goal, requested, field))
      } {
        broken.is_met(goal) and every field in broken.fields { is_same(goal, tried, field) }
      }
    }
  }

  proof same_verdict(broken, tried)

  @open.extend(left_out)
  if attempt is not :applied { @values[name] = previous }
  attempt
}

// The claims are written in terms of these definitions, which are never compiled.

// Whether two sets of values agree about one field.
internal spec fn is_same<Value: Owned + Copy + Equal>(
  a: Map<Text, Value>,
  b: Map<Text, Value>,
  name: Str,
) -> Bool {
  identical(a.get(name), b.get(name))
}

// Whether each open change is to a declared field, which has a value and a requested one.
spec fn Search.is_ready(self, schema: Schema<Value>, requested: Map<Text, Value>) -> Bool {
  every name in @open {
    schema.fields.has(name) and @values.has(name) and requested.has(name)
  }
}

// Whether `goal` is these values with some of the open changes applied.
spec fn Search.can_reach(self, goal: Map<Text, Value>, requested: Map<Text, Value>) -> Bool {
  every name: Text {
    is_same(goal, @values, name) or (@open.has(name) and is_same(goal, requested, name))
  }
}

// Whether `after` is `before`, with some of the changes given their requested values.
internal spec fn applies_some<Value: Owned + Copy + Equal>(
  changes: [Text],
  before: Map<Text, Value>,
  requested: Map<Text, Value>,
  after: Map<Text, Value>,
) -> Bool {
  every name: Text {
    is_same(after, before, name) or (changes.has(name) and is_same(after, requested, name))
  }
}

// Whether `after` is `before`, with all of the changes given their requested values.
internal spec fn applies_all<Value: Owned + Copy + Equal>(
  changes: [Text],
  before: Map<Text, Value>,
  requested: Map<Text, Value>,
  after: Map<Text, Value>,
) -> Bool {
  every name: Text {
    if changes.has(name) { is_same(after, requested, name) } else { is_same(after, before, name) }
  }
}

// Whether every valid way to apply more of the changes to `values` uses only those in `open`.
internal spec fn leaves_only<Value: Owned + Copy + Equal>(
  open: Set<Text>,
  schema: Schema<Value>,
  values: Map<Text, Value>,
  requested: Map<Text, Value>,
  changes: [Text],
) -> Bool {
  every goal: Map<Text, Value> {
    if schema.allows(goal) and applies_some(changes, values, requested, goal) {
      every name: Text { open.has(name) or is_same(goal, values, name) }
    }
  }
}

// A constraint's verdict depends only on its own fields.
proof fn same_verdict<Value: Owned + Copy + Equal>(
  constraint: Constraint<Value>,
  values: Map<Text, Value>,
) {
  claim every other: Map<Text, Value> {
    if every field in constraint.fields { is_same(other, values, field) } {
      constraint.is_met(other) == constraint.is_met(values)
    }
  }
}
