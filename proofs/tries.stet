// The invariants and lemmas which limit how many tries the search takes.

part of search

// Whether a change in a small group is only undecided because its first turn is still to come.
spec fn Search.settles_small_groups(self, changes: [Text], limit: Int, turn: Int) -> Bool {
  every group: List<Text> {
    if @draft.schema.separates(group, changes) and is_small(@draft.schema, group, limit) {
      every at, name in changes {
        if group.has(name) and @undecided.has(name) {
          @open.has(name) and @kept_until <= turn <= at
        }
      }
    }
  }
}

// Whether a search can only come to the group's fields. No constraint links those to another open
// change, and all that's been switched so far is in the group.
spec fn Search.stays_in(self, group: [Text]) -> Bool {
  (every constraint in @draft.schema.constraints {
    every inside in constraint.field_names {
      every other in constraint.field_names {
        if group.has(inside) and @open.has(other) { group.has(other) }
      }
    }
  }) and every name in @draft.switched() { group.has(name) and not @open.has(name) }
}

// How many of a group's fields are in a set.
spec fn among(group: [Text], set: Set<Text>) -> Int { group.count(name => set.has(name)) }

// How many tries a search can take in a group, if these changes are open.
spec fn most_tries<Value: Owned + Copy + Equal>(
  schema: Schema<Value>,
  group: [Text],
  open: Set<Text>,
) -> Int {
  if schema.links_only_pairs(group) {
    1 + among(group, open)
  } else {
    combinations(among(group, open))
  }
}

// How many tries were used, along with the one that was refused if the search gave up.
spec fn tries_wanted(before: Int, after: Int, attempt: Attempt) -> Int {
  before - after + Int(attempt is :gave_up)
}

// Whether this is no more than the most tries for any group that a search stays in.
spec fn Search.needs_few_tries(self, tries: Int) -> Bool {
  opaque
  every group: List<Text> {
    if @stays_in(group) { tries <= most_tries(@draft.schema, group, @open) }
  }
}

// Whether a search that has come to `now` could still try each open one of a broken constraint's
// `names`, and take no more than the most tries.
spec fn Search.can_afford(self, now: Search<Value>, names: [Text]) -> Bool {
  opaque
  used = @tries_left - now.tries_left
  every group: List<Text> {
    if @stays_in(group) {
      among(group, now.open) <= among(group, @open)
        and if @draft.schema.links_only_pairs(group) {
          used == 1
            or (used <= 1 + among(group, @open) and every name in names { not now.open.has(name) })
        } else {
          used + combinations(among(group, now.open)) <= 1 + combinations(among(group, @open))
        }
    }
  }
}

// A search can afford its first try, and then has all the rest to spend.
proof fn Search.affords_first_try(self) {
  claim @needs_few_tries(1)
  claim every now: Search<Value> {
    every names: List<Text> {
      if identical(now.open, @open) and now.tries_left == @tries_left - 1 {
        @can_afford(now, names)
      }
    }
  }
}

// A search that can afford to go on hasn't taken too many tries yet.
proof fn Search.affords_stopping(self, now: Search<Value>, names: [Text]) {
  claim if @can_afford(now, names) { @needs_few_tries(@tries_left - now.tries_left) }
}

// Leaving a field out halves the combinations that remain, and the other half pays for trying it.
// The search was at `before`, closed and switched `name` to be at `trying`, and ended at `after`.
proof fn Search.pays_for_try(
  self,
  before: Search<Value>,
  trying: Search<Value>,
  after: Search<Value>,
  broken: Size,
  name: Str,
  attempt: Attempt,
) {
  require trying.draft.has_inputs_of(@draft)
  require trying.draft.switched() == @draft.switched() + [name]
  require broken < @draft.schema.constraints.size

  spec names = @draft.schema.constraints[broken].field_names
  spec tries = tries_wanted(trying.tries_left, after.tries_left, attempt)

  require any other in names { @draft.switched().has(other) }
  require names.has(name) and before.open.has(name) and trying.tries_left == before.tries_left
  require every other in before.open { @open.has(other) }
  require every other: Text {
    trying.open.has(other) == (before.open.has(other) and other != name)
      and after.open.has(other) == trying.open.has(other)
  }

  require @can_afford(before, names)
  require trying.needs_few_tries(tries)

  claim attempt is :gave_up or @can_afford(after, names)
  claim @needs_few_tries(tries_wanted(@tries_left, after.tries_left, attempt))

  fewer_among(trying.open, before.open, name)
  same_among(after.open, trying.open)
  prove every group: List<Text> {
    if @stays_in(group) {
      trying.stays_in(group)
        and 2 * combinations(among(group, trying.open)) <= combinations(among(group, before.open))
        and (not @draft.schema.links_only_pairs(group)
          or every other in names { not trying.open.has(other) })
    }
  }
}

// Removing one of a group's fields from a set leaves fewer of them in it.
proof fn fewer_among(smaller: Set<Text>, larger: Set<Text>, removed: Str) {
  require larger.has(removed) and not smaller.has(removed)
  require every name in smaller { larger.has(name) }
  claim every group: List<Text> {
    if group.has(removed) { among(group, smaller) < among(group, larger) }
  }
}

// The order of a set doesn't affect the count.
proof fn same_among(a: Set<Text>, b: Set<Text>) {
  require every name: Text { a.has(name) == b.has(name) }
  claim every group: List<Text> { among(group, a) == among(group, b) }
}
