// A mixture of running and requested values, and the terms in which claims describe one.

part proofs/mixtures

import ./schema { Constraint, Schema }

internal data Mixture<Value: Owned + Copy + Equal> {
  values: Map<Text, Value>,
  // The changes that are held back because the search reached its limit.
  undecided: Set<Text>,
}

// The claims are written in terms of these definitions, which are never compiled.

// Whether two sets of values agree about one field.
internal spec fn is_same<Value: Owned + Copy + Equal>(
  a: Map<Text, Value>,
  b: Map<Text, Value>,
  name: Str,
) -> Bool {
  identical(a.get(name), b.get(name))
}

// Whether these are different fields, and each one's requested value isn't its running one.
internal spec fn are_changes<Value: Owned + Copy + Equal>(
  changes: [Text],
  schema: Schema<Value>,
  running: Map<Text, Value>,
  requested: Map<Text, Value>,
) -> Bool {
  changes.all_distinct(name => name) and every name in changes {
    running.has(name)
      and requested.has(name)
      and schema.fields.has(name)
      and not is_same(running, requested, name)
  }
}

// Whether `after` is `before`, with some of the changes given their requested values.
internal spec fn applies_some<Value: Owned + Copy + Equal>(
  changes: [Text],
  before: Map<Text, Value>,
  requested: Map<Text, Value>,
  after: Map<Text, Value>,
) -> Bool {
  every name: Text {
    is_same(after, before, name) or (changes.has(name) and is_same(after, requested, name))
  }
}

// Whether `after` is `before`, with all of the changes given their requested values.
internal spec fn applies_all<Value: Owned + Copy + Equal>(
  changes: [Text],
  before: Map<Text, Value>,
  requested: Map<Text, Value>,
  after: Map<Text, Value>,
) -> Bool {
  every name: Text {
    if changes.has(name) { is_same(after, requested, name) } else { is_same(after, before, name) }
  }
}

// Whether `goal` applies each of these changes that `values` does.
internal spec fn applies_as_much<Value: Owned + Copy + Equal>(
  changes: [Text],
  values: Map<Text, Value>,
  requested: Map<Text, Value>,
  goal: Map<Text, Value>,
) -> Bool {
  every name in changes {
    not is_same(values, requested, name) or is_same(goal, requested, name)
  }
}

// Whether every valid way to apply more of the changes to `values` uses only those in `open`.
internal spec fn leaves_only<Value: Owned + Copy + Equal>(
  open: Set<Text>,
  schema: Schema<Value>,
  values: Map<Text, Value>,
  requested: Map<Text, Value>,
  changes: [Text],
) -> Bool {
  every goal: Map<Text, Value> {
    if schema.allows(goal) and applies_some(changes, values, requested, goal) {
      every name: Text { open.has(name) or is_same(goal, values, name) }
    }
  }
}

// Whether each change is applied or undecided, or can't go with the earlier ones that are applied.
internal spec fn favors_earlier<Value: Owned + Copy + Equal>(
  schema: Schema<Value>,
  running: Map<Text, Value>,
  requested: Map<Text, Value>,
  changes: [Text],
  mixture: Mixture<Value>,
) -> Bool {
  every at, name in changes {
    mixture.undecided.has(name)
      or is_same(mixture.values, requested, name)
      or every goal: Map<Text, Value> {
        if schema.allows(goal)
            and applies_some(changes, running, requested, goal)
            and applies_as_much(changes[..at], mixture.values, requested, goal) {
          not is_same(goal, requested, name)
        }
      }
  }
}

// Whether the values meet each constraint that reads one of the group's fields.
internal spec fn meets_readers<Value: Owned + Copy + Equal>(
  schema: Schema<Value>,
  group: [Text],
  values: Map<Text, Value>,
) -> Bool {
  every constraint in schema.constraints {
    every name in constraint.field_names { not group.has(name) or constraint.is_met(values) }
  }
}

// Whether these changes can't clash: once they're applied, each constraint that reads one of them
// is met, whichever of the other changes are applied too.
internal spec fn is_harmless<Value: Owned + Copy + Equal>(
  group: [Text],
  schema: Schema<Value>,
  running: Map<Text, Value>,
  requested: Map<Text, Value>,
  changes: [Text],
) -> Bool {
  (every name in group { changes.has(name) }) and every goal: Map<Text, Value> {
    if applies_some(changes, running, requested, goal)
        and every name in group { is_same(goal, requested, name) } {
      meets_readers(schema, group, goal)
    }
  }
}

// Whether `values` applies every group of changes that can't clash.
internal spec fn applies_harmless<Value: Owned + Copy + Equal>(
  schema: Schema<Value>,
  running: Map<Text, Value>,
  requested: Map<Text, Value>,
  changes: [Text],
  values: Map<Text, Value>,
) -> Bool {
  every group: List<Text> {
    if is_harmless(group, schema, running, requested, changes) {
      every name in group { is_same(values, requested, name) }
    }
  }
}

// Whether applying two changes to the values would break a constraint. A change that's its own
// partner is applied alone.
internal spec fn pair_clashes<Value: Owned + Copy + Equal>(
  schema: Schema<Value>,
  requested: Map<Text, Value>,
  values: Map<Text, Value>,
  name: Str,
  partner: Str,
) -> Bool {
  every goal: Map<Text, Value> {
    if every other: Text {
      is_same(goal, if other == name or other == partner { requested } else { values }, other)
    } {
      not schema.allows(goal)
    }
  }
}

// Whether a change is applied already, or else can't be, either alone or with one of the others.
internal spec fn is_applied_or_stuck<Value: Owned + Copy + Equal>(
  schema: Schema<Value>,
  requested: Map<Text, Value>,
  changes: [Text],
  values: Map<Text, Value>,
  name: Str,
) -> Bool {
  is_same(values, requested, name)
    or every partner in changes { pair_clashes(schema, requested, values, name, partner) }
}

// Whether that's true of each change in every group of up to 40 linked changes. The number is
// written out to pin the promise, whatever pairing.stet's constant may be.
internal spec fn leaves_no_pair<Value: Owned + Copy + Equal>(
  schema: Schema<Value>,
  requested: Map<Text, Value>,
  changes: [Text],
  values: Map<Text, Value>,
) -> Bool {
  every group: List<Text> {
    if schema.separates(group, changes) and group.size <= 40 {
      every name in changes {
        not group.has(name) or is_applied_or_stuck(schema, requested, changes, values, name)
      }
    }
  }
}

// How many ways there are to choose some of `count` things.
internal spec fn combinations(count: Int) -> Int {
  claim result >= 1 and result > count

  if count <= 0 { 1 } else { 2 * combinations(count - 1) }
}

// Whether the limit is enough for a group of linked changes.
internal spec fn is_small<Value: Owned + Copy + Equal>(
  schema: Schema<Value>,
  group: [Text],
  limit: Int,
) -> Bool {
  combinations(group.size - 1) <= limit or (group.size <= limit and schema.links_only_pairs(group))
}

// Whether none of these names is in a small group of linked changes.
internal spec fn avoids_small_groups<Value: Owned + Copy + Equal>(
  names: Set<Text>,
  schema: Schema<Value>,
  changes: [Text],
  limit: Int,
) -> Bool {
  every group: List<Text> {
    if schema.separates(group, changes) and is_small(schema, group, limit) {
      every name in group { not names.has(name) }
    }
  }
}

// Whether a mixture is all that `mix` claims. As there, 1024 is written out to pin the promise.
internal spec fn Mixture.is_best(
  self,
  schema: Schema<Value>,
  running: Map<Text, Value>,
  requested: Map<Text, Value>,
  changes: [Text],
  limit: Int,
) -> Bool {
  schema.allows(@values)
    and applies_some(changes, running, requested, @values)
    and leaves_only(@undecided, schema, @values, requested, changes)
    and favors_earlier(schema, running, requested, changes, self)
    and avoids_small_groups(@undecided, schema, changes, limit)
    and (limit < 1024 or leaves_no_pair(schema, requested, changes, @values))
    and applies_harmless(schema, running, requested, changes, @values)
}
