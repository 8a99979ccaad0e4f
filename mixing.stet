// Chooses which changes to apply, so that the mixture of old and new values is valid and nothing
// waits that doesn't have to.
//
// It starts from the running values, which are valid, and applies one change at a time. If that
// breaks a constraint, only another change to one of that constraint's fields can mend it, so it
// tries each of those in turn. That finds changes which are only valid together, such as a minimum
// and a maximum, and never looks at fields that have nothing to do with the clash.
//
// A change that was only applied to mend a constraint stays open until its own turn, and a search
// before then may take it back. So it can't use up the room of a change that comes before it.

import ./schema { Constraint, Schema }

// How many combinations to try for each change. It also limits the depth of the recursion.
pub type SearchLimit = Int where it >= 1

internal data Mixture<Value: Owned + Copy + Equal> {
  values: Map<Text, Value>,
  // The changes that are held back because the search reached its limit.
  undecided: Set<Text>,
}

// Gives as many of the fields in `changes` their requested values as the constraints allow. Earlier
// ones take priority. `running` has to be valid, and `requested` has to have every field.
internal fn mix<Value: Owned + Copy + Equal>(
  schema: Schema<Value>,
  running: Map<Text, Value>,
  requested: Map<Text, Value>,
  changes: [Text],
  limit: SearchLimit,
) -> Mixture<Value> {
  proved require schema.allows(running)
  proved require every name in changes {
    running.has(name) and requested.has(name) and schema.fields.has(name)
  }

  proved require changes.all_distinct(name => name)
  claim schema.allows(result.values) and applies_some(changes, running, requested, result.values)

  // No valid mixture applies more, apart from the undecided changes.
  claim leaves_only(result.undecided, schema, result.values, requested, changes)

  // A change that isn't undecided only gives way to earlier ones.
  claim every at, name in changes {
    result.undecided.has(name)
      or is_same(result.values, requested, name)
      or every goal: Map<Text, Value> {
        if schema.allows(goal)
            and applies_some(changes, running, requested, goal)
            and applies_as_much(changes[..at], result.values, requested, goal) {
          not is_same(goal, requested, name)
        }
      }
  }

  // If the changes are valid all together, then they're all applied.
  claim every goal: Map<Text, Value> {
    if schema.allows(goal) and applies_all(changes, running, requested, goal) {
      applies_all(changes, running, requested, result.values)
    }
  }

  claim terminates

  // When nothing clashes, the limit mustn't matter.
  var all_applied = copy running
  for at, name in changes {
    invariant applies_all(changes[..at], running, requested, all_applied)

    all_applied[name] = requested[name]
  }

  if schema.first_broken(all_applied) is none {
    return Mixture { values: all_applied, undecided: Set() }
  }

  prove every goal: Map<Text, Value> {
    if applies_all(changes, running, requested, goal) { not schema.allows(goal) }
  }

  var search = Search { values: running, open: Set.of(changes), tries_left: 0 }
  var undecided = Set.of(changes)

  // No change has been kept from this position on.
  var kept_until: Size = 0
  loop {
    invariant schema.allows(search.values)
    invariant every name in search.open { changes.has(name) and undecided.has(name) }
    invariant applies_some(changes, running, requested, search.values)
    invariant search.rules_out_rightly(schema, running, requested, changes)
    invariant search.keeps_only(requested, changes, kept_until)
    invariant search.is_in_order(schema, running, requested, changes, undecided)
    decreases search.open.size

    open_before = search.open.size
    for at, name in changes {
      invariant search.open.size <= open_before
      invariant schema.allows(search.values)
      invariant every other in search.open { changes.has(other) and undecided.has(other) }
      invariant applies_some(changes, running, requested, search.values)
      invariant search.rules_out_rightly(schema, running, requested, changes)
      invariant search.keeps_only(requested, changes, kept_until)
      invariant search.is_in_order(schema, running, requested, changes, undecided)

      if not search.open.has(name) { continue }
      match search.decide(schema, running, requested, name, limit) {
        :succeeded => {
          undecided.swap_remove(name)
          kept_until = max(kept_until, at + 1)
        }
        // If a later change was kept first, a longer search might have given this one its room.
        :impossible => if kept_until <= at { undecided.swap_remove(name) }
        :gave_up => {}
      }
    }

    // Deciding one change can make another easy, so those that reached the limit get another turn.
    if search.open.size == open_before { break }
  }

  Mixture { values: search.values, undecided }
}

type Search<Value: Owned + Copy + Equal> {
  values: Map<Text, Value>,
  // The changes that have been neither kept nor ruled out. Each may be applied for now, or not.
  open: Set<Text>,
  tries_left: Int,
}

type Attempt = succeeded | impossible | gave_up

// Keeps an open change or rules it out, unless that takes more tries than the limit. One that's
// ruled out stays so, since keeping other changes only leaves fewer combinations.
fn Search.decide(
  edit self,
  schema: Schema<Value>,
  running: Map<Text, Value>,
  requested: Map<Text, Value>,
  name: Str,
  limit: SearchLimit,
) -> Attempt {
  proved require schema.allows(@values) and @is_ready(schema, running, requested)
  proved require @open.has(name)
  claim schema.allows(@values) and (old self).can_reach(@values, running, requested)
  claim (result is :succeeded) == is_same(@values, requested, name)
  claim @open.size <= old @open.size
  claim every other: Text {
    @open.has(other) == ((old @open).has(other) and (other != name or result is :gave_up))
  }

  // A change is only ruled out if no valid mixture has it.
  claim if result is :impossible {
    every goal: Map<Text, Value> {
      if schema.allows(goal) and (old self).can_reach(goal, running, requested) {
        is_same(goal, @values, name)
      }
    }
  }

  @open.swap_remove(name)
  if @values[name] == requested[name] { return :succeeded }

  @tries_left = limit
  attempt = @try_switch(schema, running, requested, name, [])
  if attempt is :gave_up { @open.add(name) }
  attempt
}

// Applies the change to `name`, or takes it back if it's applied, and does the same to any open
// changes that this needs. If it can't, it leaves the values as they were. `unchecked` has the
// position of every constraint that may be broken, apart from those that read `name`.
fn Search.try_switch(
  edit self,
  schema: Schema<Value>,
  running: Map<Text, Value>,
  requested: Map<Text, Value>,
  name: Str,
  unchecked: [Size],
) -> Attempt {
  proved require @is_ready(schema, running, requested) and not @open.has(name)
  proved require is_either(@values, running, requested, name) and schema.fields.has(name)
  proved require every position, constraint in schema.constraints {
    constraint.is_met(@values) or unchecked.has(position) or constraint.fields.has(name)
  }

  claim if result is :succeeded {
    schema.allows(@values) and (old self).can_switch_to(@values, running, requested, name)
  } else {
    every other: Text { is_same(@values, old @values, other) }
  }

  claim every other: Text { @open.has(other) == (old @open).has(other) }

  // It only says that a switch is impossible if no choice of the open changes makes it valid.
  claim if result is :impossible {
    every goal: Map<Text, Value> {
      if (old self).can_switch_to(goal, running, requested, name) { not schema.allows(goal) }
    }
  }

  claim @open.size <= old @open.size
  decreases @open.size

  if @tries_left == 0 { return :gave_up }
  @tries_left -= 1

  switched = if @values[name] == requested[name] { running[name] } else { requested[name] }
  previous = replace(edit @values[name], switched)
  suspects = unchecked + schema.fields[name].constraints

  // The switch can only have broken the constraints that read its field.
  prove every position, constraint in schema.constraints {
    constraint.is_met(@values) or suspects.has(position)
  }

  broken_at = suspects.find_where(position => not schema.constraints[position].holds(@values))
    else return :succeeded

  spec tried = self
  prove every position, constraint in schema.constraints {
    constraint.is_met(tried.values) or suspects[broken_at..].has(position)
  }

  // A switch that didn't help stays out while the rest are tried, so no combination is tried twice.
  var attempt = Attempt.impossible, left_out = List<Text>()
  broken = schema.constraints[suspects[broken_at]]
  for at, other in broken.fields {
    invariant every field in broken.fields[..at] { not @open.has(field) }
    invariant every goal: Map<Text, Value> {
      if schema.allows(goal) and tried.can_reach(goal, running, requested) {
        every field in left_out { is_same(goal, tried.values, field) }
      }
    }

    invariant attempt is :impossible
    invariant every field: Text { is_same(@values, tried.values, field) }
    invariant every field: Text {
      (old @open).has(field) == (@open.has(field) or left_out.has(field))
    }

    invariant every field in left_out { not @open.has(field) }
    invariant @open.size + left_out.size <= old @open.size

    if not @open.swap_remove(other) { continue }

    // allow(deep-input): each level uses up one of the tries, which the caller limits.
    attempt = @try_switch(schema, running, requested, other, suspects[broken_at + 1..])
    left_out.push(other)
    if attempt is not :impossible { break }
  }

  // With all of its open fields left out, the broken constraint can't be mended.
  prove if attempt is :impossible {
    every goal: Map<Text, Value> {
      if schema.allows(goal) and tried.can_reach(goal, running, requested) {
        broken.is_met(goal) and every field in broken.fields { is_same(goal, tried.values, field) }
      }
    }
  }

  proof same_verdict(broken, tried.values)

  @open.extend(left_out)
  if attempt is not :succeeded { @values[name] = previous }
  attempt
}

// The claims are written in terms of these definitions, which are never compiled.

// Whether two sets of values agree about one field.
internal spec fn is_same<Value: Owned + Copy + Equal>(
  a: Map<Text, Value>,
  b: Map<Text, Value>,
  name: Str,
) -> Bool {
  identical(a.get(name), b.get(name))
}

// Whether a field has a running value and a requested one, and `values` gives it one of them.
spec fn is_either<Value: Owned + Copy + Equal>(
  values: Map<Text, Value>,
  running: Map<Text, Value>,
  requested: Map<Text, Value>,
  name: Str,
) -> Bool {
  running.has(name)
    and requested.has(name)
    and (is_same(values, running, name) or is_same(values, requested, name))
}

// Whether each open change is to a declared field, which has one of its two values.
spec fn Search.is_ready(
  self,
  schema: Schema<Value>,
  running: Map<Text, Value>,
  requested: Map<Text, Value>,
) -> Bool {
  every name in @open {
    schema.fields.has(name) and is_either(@values, running, requested, name)
  }
}

// Whether `goal` is these values with some of the open changes switched.
spec fn Search.can_reach(
  self,
  goal: Map<Text, Value>,
  running: Map<Text, Value>,
  requested: Map<Text, Value>,
) -> Bool {
  every name: Text {
    is_same(goal, @values, name) or (@open.has(name) and is_either(goal, running, requested, name))
  }
}

// Whether `goal` is these values with `name` switched, and some of the open changes too.
spec fn Search.can_switch_to(
  self,
  goal: Map<Text, Value>,
  running: Map<Text, Value>,
  requested: Map<Text, Value>,
  name: Str,
) -> Bool {
  is_same(goal, if is_same(@values, requested, name) { running } else { requested }, name)
    and every other: Text {
      other == name
        or is_same(goal, @values, other)
        or (@open.has(other) and is_either(goal, running, requested, other))
    }
}

// Whether a change is applied, and can no longer be taken back.
spec fn Search.keeps(self, requested: Map<Text, Value>, name: Str) -> Bool {
  not @open.has(name) and is_same(@values, requested, name)
}

// Whether no valid mixture has all the changes that are kept, and one that's been ruled out.
spec fn Search.rules_out_rightly(
  self,
  schema: Schema<Value>,
  running: Map<Text, Value>,
  requested: Map<Text, Value>,
  changes: [Text],
) -> Bool {
  every goal: Map<Text, Value> {
    if schema.allows(goal)
        and applies_some(changes, running, requested, goal)
        and every name in changes {
          not @keeps(requested, name) or is_same(goal, requested, name)
        } {
      @can_reach(goal, running, requested)
    }
  }
}

// Whether no change is kept from the position `until` on.
spec fn Search.keeps_only(self, requested: Map<Text, Value>, changes: [Text], until: Int) -> Bool {
  every at, name in changes { at < until or not @keeps(requested, name) }
}

// Whether each change that's been decided is kept, or can't go with the earlier ones that are.
spec fn Search.is_in_order(
  self,
  schema: Schema<Value>,
  running: Map<Text, Value>,
  requested: Map<Text, Value>,
  changes: [Text],
  undecided: Set<Text>,
) -> Bool {
  every at, name in changes {
    undecided.has(name) or @keeps(requested, name) or every goal: Map<Text, Value> {
      if schema.allows(goal)
          and applies_some(changes, running, requested, goal)
          and every earlier in changes[..at] {
            not @keeps(requested, earlier) or is_same(goal, requested, earlier)
          } {
        not is_same(goal, requested, name)
      }
    }
  }
}

// Whether `goal` applies each of these changes that `values` does.
internal spec fn applies_as_much<Value: Owned + Copy + Equal>(
  changes: [Text],
  values: Map<Text, Value>,
  requested: Map<Text, Value>,
  goal: Map<Text, Value>,
) -> Bool {
  every name in changes {
    not is_same(values, requested, name) or is_same(goal, requested, name)
  }
}

// Whether `after` is `before`, with some of the changes given their requested values.
internal spec fn applies_some<Value: Owned + Copy + Equal>(
  changes: [Text],
  before: Map<Text, Value>,
  requested: Map<Text, Value>,
  after: Map<Text, Value>,
) -> Bool {
  every name: Text {
    is_same(after, before, name) or (changes.has(name) and is_same(after, requested, name))
  }
}

// Whether `after` is `before`, with all of the changes given their requested values.
internal spec fn applies_all<Value: Owned + Copy + Equal>(
  changes: [Text],
  before: Map<Text, Value>,
  requested: Map<Text, Value>,
  after: Map<Text, Value>,
) -> Bool {
  every name: Text {
    if changes.has(name) { is_same(after, requested, name) } else { is_same(after, before, name) }
  }
}

// Whether every valid way to apply more of the changes to `values` uses only those in `open`.
internal spec fn leaves_only<Value: Owned + Copy + Equal>(
  open: Set<Text>,
  schema: Schema<Value>,
  values: Map<Text, Value>,
  requested: Map<Text, Value>,
  changes: [Text],
) -> Bool {
  every goal: Map<Text, Value> {
    if schema.allows(goal) and applies_some(changes, values, requested, goal) {
      every name: Text { open.has(name) or is_same(goal, values, name) }
    }
  }
}

// A constraint's verdict depends only on its own fields.
proof fn same_verdict<Value: Owned + Copy + Equal>(
  constraint: Constraint<Value>,
  values: Map<Text, Value>,
) {
  claim every other: Map<Text, Value> {
    if every field in constraint.fields { is_same(other, values, field) } {
      constraint.is_met(other) == constraint.is_met(values)
    }
  }
}
