// Applies the open changes that are valid alone or with one partner. The search can miss
// those, since it may spend all of its tries on combinations that have one hopeless change.

part of search

// The most linked changes among which every pair is found. Looking at more partners than that would
// slow down a constraint over very many changes.
const largest_paired_group = 40

// Goes on until no open change can be applied, since applying some may make room for others.
fn Search.apply_pairs(edit self, changes: [Text]) {
  proved require @can_pair()
  claim @can_pair() and @builds_on(old self)
  claim every name in changes { @has_tried_pairs(name) }
  claim if succeeds {
    Search.try_pair.calls.size <= largest_paired_group * changes.size * old @open.size
  }

  // No pair is tried for free.
  claim never uses Constraint.run except [Search.try_pair]
  claim terminates

  spec var rounds = 0
  while not @open.is_empty() {
    // The values stay valid, and nothing that's applied is taken back.
    invariant @can_pair() and @builds_on(old self)
    invariant 0 <= rounds and rounds + @open.size <= old @open.size
    invariant Search.try_pair.calls.size <= largest_paired_group * changes.size * rounds
    decreases @open.size

    spec start = self
    open_before = @open.size
    for at, name in changes {
      // A round only applies changes, and until it applies one, all that it has tried still stands.
      invariant @can_pair() and @builds_on(old self)
      invariant Search.try_pair.calls.size
        <= largest_paired_group * changes.size * rounds + largest_paired_group * at
      invariant @open.size < open_before
        or (identical(@open, start.open)
          and every other in changes[..at] { start.has_tried_pairs(other) })

      proof @tries_carry_over(start)
      @pair_up(name)
    }

    spec rounds += 1
    proof start.tries_carry_over(self)
    if @open.size == open_before { break }
  }
}

// Applies a change if it's open, and is valid alone or with one other that is.
fn Search.pair_up(edit self, name: Str) {
  proved require @can_pair()
  claim @can_pair() and @builds_on(old self)
  claim @open.size < old @open.size
    or (identical(@open, old @open) and (old self).has_tried_pairs(name))
  claim if succeeds { Search.try_pair.calls.size <= largest_paired_group }

  spec start = self
  if not @open.has(name) { return }
  broken = @try_pair(name, name) else return

  // A partner has to mend the broken constraint, so it's one of that one's fields.
  names = @draft.schema.constraints[broken].field_names
  prove every other: Text { names.has(other) or start.pair_clashes(name, other) }

  prove start.pair_clashes(name, name)
  partners = Set.of(names.filter(other => other != name and @open.has(other)))
  proof start.links_partners(broken, name, partners)
  if partners.size >= largest_paired_group { return }

  in_order = @draft.schema.in_declared_order(partners)
  for at, partner in in_order {
    invariant identical(@open, old @open) and Search.try_pair.calls.size <= 1 + at
    invariant @can_pair() and @builds_on(old self)
    invariant every other in in_order[..at] { start.pair_clashes(name, other) }

    proof start.clashes_carry_over(self, name, partner)
    if @try_pair(name, partner) is none { return }
  }

  // Every open change that could have mended it has now been tried.
  prove every other in old @open { start.pair_clashes(name, other) } by {
    cases other == name
    cases names.has(other)
    prove other == name or not names.has(other) or in_order.has(other)
  }
}

// Applies two changes, or one if it's its own partner. If that would break a constraint, it returns
// that one's position instead.
fn Search.try_pair(edit self, name: Str, partner: Str) -> Size? {
  proved require @can_pair() and @open.has(name) and @open.has(partner)
  claim @can_pair() and @builds_on(old self)
  claim if result is some(broken) {
    identical(@open, old @open)
      and broken < @draft.schema.constraints.size
      and (old self).pair_breaks(broken, name, partner)
      and (@draft.schema.constraints[broken].field_names.has(name)
        or @draft.schema.constraints[broken].field_names.has(partner))
  } else {
    @open.size < old @open.size
  }

  spec start = self
  if not @draft.is_applied(name) { @draft.switch(name) }
  if not @draft.is_applied(partner) { @draft.switch(partner) }
  proof suspects_all_readers(@draft.schema, @draft.switched())
  proof start.only_pair_matters(@draft.values, name, partner)
  if @draft.find_broken(Place {}) is some(broken) {
    @draft.undo_all()
    proof same_validity(@draft.schema, old @draft.values, @draft.values)
    return broken.position
  }

  @draft.keep_switches()
  @open.swap_remove(name)
  @open.swap_remove(partner)
  @undecided.swap_remove(name)
  @undecided.swap_remove(partner)
  none
}
