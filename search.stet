// Decides a list of changes one at a time, in order.
//
// If applying a change breaks a constraint, only another change to one of that constraint's fields
// can mend it, so the search tries each of those in turn. That finds changes which are only valid
// together, such as a minimum and a maximum, and never looks at fields that have nothing to do with
// the clash.
//
// A change that's applied before its own turn stays open until then, and a search may take it back.
// So it can't use up the room of a change that comes before it.

part pairing, shortcuts, proofs/harmless, proofs/pairs, proofs/search, proofs/tries

import ./draft { Draft }
import ./first_pass { avoid_clashes }
import ./mixtures {
  Mixture, applies_all, applies_harmless, applies_some, avoids_small_groups, breaks_only_readers,
  combinations, favors_earlier, is_applied_or_stuck, is_harmless, is_same, is_small, leaves_no_pair,
  leaves_only, meets_readers, same_validity, same_verdict,
}
import ./schema { Constraint, Schema }
import ./trail { Place, Suspect, is_suspect }

// How many combinations one search may try. It also limits the depth of the recursion.
pub type SearchLimit = Int where it >= 1

// Enough to try every combination of 11 changes.
internal const default_limit = 1024

// How many searches a change gets. After those it's only tried by itself, or else a chain that's
// decided one link at a time would cost a search of every change for each link.
const searches_per_change = 2

internal type Search<Value: Owned + Copy + Equal> {
  internal readonly draft: Draft<Value>,
  // The changes that have been neither kept nor ruled out. Each may be applied for now, or not.
  open: Set<Text> = Set(),
  // The open changes, and those that were only ruled out after a later one was kept.
  internal readonly undecided: Set<Text> = Set(),
  // No change has been kept from this one on, in the list of changes.
  kept_until: Size = 0,
  tries_left: Int = 0,
}

// How many of a constraint's first fields are known to be closed, so that a deeper search needn't
// look at them again.
data Progress { position: Size = 0, closed: Size = 0 }

type Attempt = succeeded | impossible | gave_up

internal fn Search.new(
  schema: Schema<Value>,
  running: Map<Text, Value>,
  requested: Map<Text, Value>,
) -> Search<Value> {
  proved require schema.is_covered_by(running) and schema.is_covered_by(requested)

  Search { draft: Draft.new(schema, running, requested) }
}

// Does the work of `mix`, whatever this search has done before.
internal fn Search.decide_all(edit self, changes: [Text], limit: SearchLimit) {
  proved require @draft.schema.allows(@draft.running) and @draft.has_changes(changes)
  claim @draft.is_at_rest()
  claim @mixture().is_best(@draft.schema, @draft.running, @draft.requested, changes, limit)
  claim if succeeds {
    Search.spend_try.calls.size <= changes.size * (searches_per_change * limit + changes.size)
      and Search.try_pair.calls.size <= largest_paired_group * changes.size * changes.size
  }

  claim terminates

  @draft.reset()
  avoid_clashes(changes, edit @draft)
  @open = Set.of(changes)
  @undecided = @open
  @kept_until = 0

  var round = 0
  spec var allowed = 0
  loop {
    invariant 0 <= round and round + @open.size <= changes.size
    invariant allowed
      == if round <= searches_per_change {
        round * limit
      } else {
        searches_per_change * limit + round - searches_per_change
      }

    invariant Search.spend_try.calls.size <= changes.size * allowed
    invariant round == 0 or avoids_small_groups(@undecided, @draft.schema, changes, limit)
    invariant @is_sound(changes)
    invariant @rules_out_rightly(changes)
    invariant @is_in_order(changes)
    invariant round > 0 or @settles_small_groups(changes, limit, 0)
    invariant @draft.applies_harmless(changes)
    decreases @open.size

    tries: SearchLimit = if round < searches_per_change { limit } else { 1 }
    open_before = @open.size
    for at in 0..changes.size {
      invariant Search.spend_try.calls.size <= changes.size * allowed + at * tries
      invariant round == 0 or avoids_small_groups(@undecided, @draft.schema, changes, limit)
      invariant @open.size <= open_before
      invariant @is_sound(changes)
      invariant @rules_out_rightly(changes)
      invariant @is_in_order(changes)
      invariant round > 0 or @settles_small_groups(changes, limit, at)
      invariant @draft.applies_harmless(changes)

      @take_turn(changes, at, tries)
    }

    round += 1
    spec allowed += tries

    // Deciding one change can make another easy, so those that reached the limit get another turn.
    if @open.size == open_before { break }
  }

  proof @ends_well(changes)
  proof pigeonhole(@open.keys(), name => name, changes)
  spec searched = self

  // A caller who lowers the limit has asked for less work.
  if limit >= default_limit { @apply_pairs(changes) }

  proof @keeps_promises(searched, changes)
  proof @has_no_pair_left(changes)
}

// Tries to decide `changes[at]`, if it's still open.
fn Search.take_turn(edit self, changes: [Text], at: Size, limit: SearchLimit) {
  proved require at < changes.size and @is_sound(changes)
  claim @is_sound(changes) and @open.size <= old @open.size
  claim every name in @undecided { (old @undecided).has(name) }
  claim if succeeds { Search.spend_try.calls.size <= limit }
  claim if (old self).rules_out_rightly(changes) {
    @rules_out_rightly(changes) and (not (old self).is_in_order(changes) or @is_in_order(changes))
  }

  claim if (old self).settles_small_groups(changes, limit, at) {
    @settles_small_groups(changes, limit, at + 1)
  }

  claim if (old @draft).applies_harmless(changes) { @draft.applies_harmless(changes) }

  name = changes[at]
  if not @open.has(name) { return }
  prove every group: List<Text> {
    if @draft.schema.separates(group, changes) { @stays_in(group) }
  }

  spec start = self
  attempt = @decide(name, limit)
  proof start.keeps_harmless(@draft.values, changes, name)
  match attempt {
    :succeeded => {
      @undecided.swap_remove(name)
      @kept_until = max(@kept_until, at + 1)
    }
    // If a later change was kept first, a longer search might have given this one its room.
    :impossible => if @kept_until <= at { @undecided.swap_remove(name) }
    :gave_up => {}
  }

  prove every other in changes {
    @keeps(other) == ((old self).keeps(other) or (other == name and attempt is :succeeded))
  }

  prove every turn, other in changes { other != name or turn == at }

  proof start.still_rules_out_rightly(self, changes, name)

  // The decisions that were in order still are, and so is this one.
  prove if start.rules_out_rightly(changes) and start.is_in_order(changes) {
    @is_in_order(changes)
  } by {
    unfold start.rules_out_rightly(changes)
    unfold start.is_in_order(changes)
    unfold @is_in_order(changes)
    cases attempt
  }
}

// Keeps an open change or rules it out, unless that takes more tries than the limit. One that's
// ruled out stays so, since keeping other changes only leaves fewer combinations.
fn Search.decide(edit self, name: Str, limit: SearchLimit) -> Attempt {
  proved require @draft.is_valid() and @can_switch_open()
  proved require @open.has(name) and not is_same(@draft.running, @draft.requested, name)
  proved require @draft.is_at_rest()
  claim @draft.is_at_rest()
  claim @draft.is_valid() and (old self).can_reach(@draft.values)
  claim (result is :succeeded) == is_same(@draft.values, @draft.requested, name)
  claim if succeeds { Search.spend_try.calls.size <= limit }
  claim if is_same(old @draft.values, @draft.requested, name) {
    identical(@draft.values, old @draft.values)
  } else {
    (old self).only_makes_room(@draft.values, name)
  }

  claim @open.size <= old @open.size
  claim every other: Text {
    @open.has(other) == ((old @open).has(other) and (other != name or result is :gave_up))
  }

  // A change is only ruled out if no valid mixture has it.
  claim if result is :impossible {
    every goal: Map<Text, Value> {
      if @draft.schema.allows(goal) and (old self).can_reach(goal) {
        is_same(goal, @draft.values, name)
      }
    }
  }

  claim if result is :gave_up {
    every group: List<Text> {
      if group.has(name) and (old self).stays_in(group) {
        not is_small(@draft.schema, group, limit)
      }
    }
  }

  spec before = self
  @open.swap_remove(name)
  prove every group: List<Text> {
    if group.has(name) { among(group, @open) < group.size }
  } by {
    fewer_among(@open, before.open, name)
  }

  if @draft.is_applied(name) { return :succeeded }

  @tries_left = limit
  @draft.switch(name)
  spec trying = self
  proof suspects_all_readers(@draft.schema, @draft.switched())
  proof breaks_only_readers(@draft.schema, before.draft.values, @draft.values, name)
  proof before.looks_for_the_rest(trying, [], name)

  attempt = @mend()
  if attempt is :succeeded { @draft.keep_switches() } else { @draft.undo() }
  proof before.upsets_no_more(trying, @draft.values, name)
  proof before.upsets_nothing(@draft.values)
  prove if attempt is not :succeeded { @draft.is_valid() } by {
    same_validity(@draft.schema, before.draft.values, @draft.values)
  }

  if attempt is :gave_up { @open.add(name) }
  attempt
}

// Makes the draft valid by switching open changes, or else leaves it as it was. No constraint is
// broken apart from the suspects from the place `from` on.
fn Search.mend(edit self, from: Place = Place {}, done: Progress = Progress {}) -> Attempt {
  proved require @can_switch_open() and every name in @draft.switched() { not @open.has(name) }
  proved require every position, constraint in @draft.schema.constraints {
    constraint.is_met(@draft.values) or is_suspect(@draft.schema, @draft.switched(), from, position)
  }

  proved require @has_closed(done)
  claim result is :succeeded or @draft.switched() == (old @draft).switched()
  claim if result is :succeeded {
    @draft.is_valid() and (old self).can_reach(@draft.values)
  } else {
    every name: Text { is_same(@draft.values, old @draft.values, name) }
  }

  claim every name: Text { @open.has(name) == (old @open).has(name) }
  claim result is not :succeeded or (old self).only_mends(@draft.values)

  // It only says that that's impossible if no choice of the open changes is valid.
  claim if result is :impossible {
    every goal: Map<Text, Value> {
      if (old self).can_reach(goal) { not @draft.schema.allows(goal) }
    }
  }

  // It tries each combination of the open changes that are linked to the switched ones at most
  // once. If the constraints only link pairs, it never has a choice, so it tries each change once.
  claim if result is :gave_up { @tries_left == 0 }
  claim (old self).needs_few_tries(tries_wanted(old @tries_left, @tries_left, result))

  // No combination is tried for free, and none once the tries have run out.
  claim result is :gave_up or @tries_left < old @tries_left
  claim Search.spend_try.calls.size == old @tries_left - @tries_left
  claim old @tries_left < 0 or @tries_left >= 0
  claim @open.size <= old @open.size
  decreases @open.size

  spec start = self
  proof @affords_first_try()
  proof @upsets_nothing(@draft.values)

  if @tries_left == 0 { return :gave_up }
  @spend_try()
  suspect = @draft.find_broken(from) else return :succeeded

  // A switch that didn't help stays out while the rest are tried, so no combination is tried twice.
  var attempt = Attempt.impossible, left_out = List<Text>()
  broken = @draft.schema.constraints[suspect.position]
  first = if done.position == suspect.position { done.closed } else { 0 }
  for at, name in broken.field_names[first..] {
    invariant every other in broken.field_names[..first + at] { not @open.has(other) }
    invariant every goal: Map<Text, Value> {
      if @draft.schema.allows(goal) and start.can_reach(goal) {
        every other in left_out { is_same(goal, start.draft.values, other) }
      }
    }

    // Each switch so far has failed, been paid for and been undone.
    invariant attempt is :impossible
    invariant @draft.switched() == start.draft.switched()
    invariant Search.spend_try.calls.size == old @tries_left - @tries_left
    invariant @tries_left < old @tries_left
    invariant old @tries_left < 0 or @tries_left >= 0
    invariant every other: Text { is_same(@draft.values, start.draft.values, other) }
    invariant every other: Text {
      (old @open).has(other) == (@open.has(other) or left_out.has(other))
    }

    // The changes that are left out stay closed, which leaves enough tries for the rest.
    invariant every other in left_out { not @open.has(other) }
    invariant @open.size + left_out.size <= old @open.size
    invariant start.can_afford(self, broken.field_names)

    spec before = self

    // The tries are paid for from here, before `name` is closed.
    prove start.can_afford(before, @draft.schema.constraints[suspect.position].field_names)

    if not @open.swap_remove(name) { continue }
    @draft.switch(name)
    spec trying = self
    proof passes_suspects_on(start.draft, @draft, suspect, name)
    proof start.looks_for_the_rest(trying, left_out, name)

    // allow(deep-input): each level uses up one of the tries, which the caller limits.
    attempt = @mend(suspect.next, Progress { position: suspect.position, closed: first + at + 1 })
    proof start.pays_for_try(before, trying, self, suspect.position, name, attempt)
    proof start.upsets_no_more(trying, @draft.values, name)
    proof start.switches_to_mend(@draft.values, suspect.position, name)

    // What the deeper search switched is open to this one too.
    prove if attempt is :succeeded { start.can_reach(@draft.values) }

    left_out.push(name)
    if attempt is not :succeeded { @draft.undo() }
    if attempt is not :impossible { break }
  }

  // With all of its open fields left out, the broken constraint can't be mended.
  prove if attempt is :impossible {
    every goal: Map<Text, Value> {
      if @draft.schema.allows(goal) and start.can_reach(goal) {
        broken.is_met(goal)
          and every name in broken.field_names { is_same(goal, start.draft.values, name) }
      }
    }
  }

  proof same_verdict(broken, start.draft.values)
  proof start.affords_stopping(self, broken.field_names)

  @open.extend(left_out)
  attempt
}

// This is called once for each combination that's tried, so that claims can count them.
fn Search.spend_try(edit self) { @tries_left -= 1 }
