// Chooses which changes to apply, so that the mixture of old and new values is valid and nothing
// waits that doesn't have to.
//
// It starts with every change that has no part in a clash, and applies the others one at a time. If
// that breaks a constraint, only another change to one of that constraint's fields can mend it, so
// it tries each of those in turn. That finds changes which are only valid together, such as a
// minimum and a maximum, and never looks at fields that have nothing to do with the clash.
//
// A change that's applied before its own turn stays open until then, and a search may take it back.
// So it can't use up the room of a change that comes before it.
//
// Last, pairing.stet tries the changes that are still open, alone and two at a time.

part pairing, readiness, proofs/harmless, proofs/pairs, proofs/search, proofs/tries

import ./draft { Draft }
import ./schema { Constraint, Schema }
import ./trail { Place, Suspect, is_suspect }

// How many combinations one search may try. It also limits the depth of the recursion.
pub type SearchLimit = Int where it >= 1

// Enough to try every combination of 11 changes.
internal const default_limit = 1024

// How many searches a change gets. After those it's only tried by itself, or else a chain that's
// decided one link at a time would cost a search of every change for each link.
const searches_per_change = 2

internal data Mixture<Value: Owned + Copy + Equal> {
  values: Map<Text, Value>,
  // The changes that are held back because the search reached its limit.
  undecided: Set<Text>,
}

// Gives as many of the fields in `changes` their requested values as the constraints allow. Earlier
// ones take priority. `running` has to be valid, and `requested` has to have every field.
internal fn mix<Value: Owned + Copy + Equal>(
  schema: Schema<Value>,
  running: Map<Text, Value>,
  requested: Map<Text, Value>,
  changes: [Text],
  limit: SearchLimit,
) -> Mixture<Value> {
  proved require schema.allows(running) and are_changes(changes, schema, running, requested)
  proved require schema.is_covered_by(running) and schema.is_covered_by(requested)
  claim schema.allows(result.values) and applies_some(changes, running, requested, result.values)

  // No valid mixture applies more, apart from the undecided changes.
  claim leaves_only(result.undecided, schema, result.values, requested, changes)

  // A change that isn't undecided only gives way to earlier ones.
  claim favors_earlier(schema, running, requested, changes, result)

  // The limit is never reached in a small group of linked changes.
  claim avoids_small_groups(result.undecided, schema, changes, limit)

  // In a group of up to 40, no change waits that could be applied alone or with one partner.
  claim limit < 1024 or leaves_no_pair(schema, requested, changes, result.values)

  // Changes that can't clash are applied, whatever the limit.
  claim applies_harmless(schema, running, requested, changes, result.values)

  // If the changes are valid all together, then they're all applied.
  claim every goal: Map<Text, Value> {
    if schema.allows(goal) and applies_all(changes, running, requested, goal) {
      applies_all(changes, running, requested, result.values)
    }
  }

  // However the changes are linked, each has at most twice the limit's tries, and one more for each
  // change that's decided.
  claim if succeeds {
    Search.spend_try.calls.size <= changes.size * (2 * limit + changes.size)
  }

  // After that, each has at most 40 tries for pairs in a round, and there's at most a round for
  // each.
  claim if succeeds {
    Search.try_pair.calls.size <= 40 * changes.size * changes.size
  }

  claim terminates

  var search = Search.new(schema, running, requested)
  search.decide_all(schema, running, requested, changes, limit)
  spec decided = search.mixture()
  mixture = Mixture { values: search.draft.to_map(), undecided: search.undecided }
  proof mixture.is_as_good(decided, schema, running, requested, changes, limit)
  proof all_are_harmless(schema, running, requested, changes)

  // This step can't go in that lemma, whose list may be one that no `List<Text>` could hold.
  prove if is_harmless(changes, schema, running, requested, changes) {
    every name in changes { is_same(mixture.values, requested, name) }
  }

  mixture
}

// Does the work of `mix`, whatever this search has done before.
fn Search.decide_all(
  edit self,
  schema: Schema<Value>,
  running: Map<Text, Value>,
  requested: Map<Text, Value>,
  changes: [Text],
  limit: SearchLimit,
) {
  proved require schema.allows(running) and are_changes(changes, schema, running, requested)
  proved require @draft.is_of(schema, running, requested)
  claim @draft.is_at_rest(schema, running, requested)
  claim @mixture().is_best(schema, running, requested, changes, limit)
  claim if succeeds {
    Search.spend_try.calls.size <= changes.size * (2 * limit + changes.size)
      and Search.try_pair.calls.size <= 40 * changes.size * changes.size
  }

  claim terminates

  @draft.reset()
  avoid_clashes(schema, running, requested, changes, edit @draft)
  @open = Set.of(changes)
  @undecided = @open
  @kept_until = 0

  var round = 0
  spec var allowed = 0
  loop {
    invariant 0 <= round and round + @open.size <= changes.size
    invariant allowed == if round <= 2 { round * limit } else { 2 * limit + round - 2 }
    invariant Search.spend_try.calls.size <= changes.size * allowed
    invariant round == 0 or avoids_small_groups(@undecided, schema, changes, limit)
    invariant @is_sound(schema, running, requested, changes)
    invariant @rules_out_rightly(schema, running, requested, changes)
    invariant @is_in_order(schema, running, requested, changes)
    invariant round > 0 or @settles_small_groups(schema, changes, limit, 0)
    invariant applies_harmless(schema, running, requested, changes, @draft.values)
    decreases @open.size

    tries: SearchLimit = if round < searches_per_change { limit } else { 1 }
    open_before = @open.size
    for at in 0..changes.size {
      invariant Search.spend_try.calls.size <= changes.size * allowed + at * tries
      invariant round == 0 or avoids_small_groups(@undecided, schema, changes, limit)
      invariant @open.size <= open_before
      invariant @is_sound(schema, running, requested, changes)
      invariant @rules_out_rightly(schema, running, requested, changes)
      invariant @is_in_order(schema, running, requested, changes)
      invariant round > 0 or @settles_small_groups(schema, changes, limit, at)
      invariant applies_harmless(schema, running, requested, changes, @draft.values)

      @take_turn(schema, running, requested, changes, at, tries)
    }

    round += 1
    spec allowed += tries

    // Deciding one change can make another easy, so those that reached the limit get another turn.
    if @open.size == open_before { break }
  }

  proof @ends_well(schema, running, requested, changes)
  proof pigeonhole(@open.keys(), name => name, changes)
  spec searched = self

  // A caller who lowers the limit has asked for less work.
  if limit >= default_limit { @apply_pairs(schema, requested, changes) }

  proof @keeps_promises(searched, schema, running, requested, changes)
  proof @has_no_pair_left(schema, requested, changes)
}

// Applies all of the changes, and then takes back those that a broken constraint reads, until none
// is broken. That takes no search, so the limit only matters to the changes that are taken back.
fn avoid_clashes<Value: Owned + Copy + Equal>(
  schema: Schema<Value>,
  running: Map<Text, Value>,
  requested: Map<Text, Value>,
  changes: [Text],
  edit draft: Draft<Value>,
) {
  proved require schema.allows(running) and are_changes(changes, schema, running, requested)
  proved require draft.is_blank(schema, running, requested)
  claim draft.is_at_rest(schema, running, requested)
  claim schema.allows(draft.values) and applies_some(changes, running, requested, draft.values)
  claim applies_harmless(schema, running, requested, changes, draft.values)
  claim terminates

  for at, name in changes {
    invariant applies_all(changes[..at], running, requested, draft.values)
    invariant draft.is_at_rest(schema, running, requested)

    draft.switch(name)
    draft.keep_switches()
  }

  // A constraint can only be broken if it's among the suspects.
  var suspects = schema.readers_of(changes)
  var applied = Set.of(changes)
  while not suspects.is_empty() {
    invariant draft.is_at_rest(schema, running, requested)
    invariant applies_just(applied, running, requested, draft.values)
    invariant every name in applied { changes.has(name) }
    invariant applies_harmless(schema, running, requested, changes, draft.values)
    invariant schema.is_safe_order(suspects)
    invariant every position in suspects { position < schema.constraints.size }
    invariant every position, constraint in schema.constraints {
      constraint.is_met(draft.values) or suspects.has(position)
    }

    decreases (applied.size, suspects.size)

    // Once one of its fields is taken back, a constraint waits for the next pass, since an earlier
    // one that it relies on may now be broken.
    var disturbed = Set<Size>()
    spec applied_before = applied.size
    for at, position in suspects {
      invariant draft.is_at_rest(schema, running, requested)
      invariant applies_just(applied, running, requested, draft.values)
      invariant every name in applied { changes.has(name) }
      invariant applies_harmless(schema, running, requested, changes, draft.values)
      invariant applied.size < applied_before
        or (applied.size == applied_before and disturbed.is_empty())
      invariant schema.has_dependents_in(disturbed)
      invariant every other in disturbed { other < schema.constraints.size }
      invariant every other, constraint in schema.constraints {
        constraint.is_met(draft.values) or suspects[at..].has(other) or disturbed.has(other)
      }

      // This is the only suspect that the next pass of this loop leaves behind.
      prove every other in suspects[at..] { other == position or suspects[at + 1..].has(other) }
      if disturbed.has(position) or draft.holds(position) { continue }

      spec before = draft.values
      fields = schema.constraints[position].fields
      take_back(schema, running, requested, fields, edit draft, edit applied, edit disturbed)
      prove every name in fields { is_same(draft.values, running, name) }
      proof same_verdict(schema.constraints[position], running)
      prove schema.constraints[position].is_met(draft.values)
      proof takes_no_harmless(schema, running, requested, changes, before, draft.values, position)
    }

    suspects = disturbed.keys().sorted()
  }
}

// Takes back those of the named changes that are applied, and adds their readers to `disturbed`.
fn take_back<Value: Owned + Copy + Equal>(
  schema: Schema<Value>,
  running: Map<Text, Value>,
  requested: Map<Text, Value>,
  names: [Text],
  edit draft: Draft<Value>,
  edit applied: Set<Text>,
  edit disturbed: Set<Size>,
) {
  proved require draft.is_at_rest(schema, running, requested)
  proved require every name in applied {
    schema.fields.has(name) and is_same(draft.values, requested, name)
  }

  claim draft.is_at_rest(schema, running, requested)
  claim every position in disturbed {
    (old disturbed).has(position) or position < schema.constraints.size
  }

  claim every name: Text {
    applied.has(name) == ((old applied).has(name) and not names.has(name))
      and is_same(
        draft.values,
        if (old applied).has(name) and names.has(name) { running } else { old draft.values },
        name,
      )
  }

  claim applied.size < old applied.size
    or (applied.size == old applied.size and disturbed.size == old disturbed.size)
  claim every position in old disturbed { disturbed.has(position) }
  claim if schema.has_dependents_in(old disturbed) { schema.has_dependents_in(disturbed) }
  claim every position, constraint in schema.constraints {
    disturbed.has(position)
      or constraint.is_met(draft.values) == constraint.is_met(old draft.values)
  }

  for at, name in names {
    invariant draft.is_at_rest(schema, running, requested)
    invariant if schema.has_dependents_in(old disturbed) { schema.has_dependents_in(disturbed) }
    invariant every other: Text {
      applied.has(other) == ((old applied).has(other) and not names[..at].has(other))
        and is_same(
          draft.values,
          if (old applied).has(other) and names[..at].has(other) {
            running
          } else {
            old draft.values
          },
          other,
        )
    }

    if not applied.swap_remove(name) { continue }
    draft.switch(name)
    draft.keep_switches()
    disturbed.extend(schema.fields[name].constraints)
  }

  prove every position, constraint in schema.constraints {
    disturbed.has(position)
      or every name in constraint.fields { is_same(draft.values, old draft.values, name) }
  }
}

internal type Search<Value: Owned + Copy + Equal> {
  internal readonly draft: Draft<Value>,
  // The changes that have been neither kept nor ruled out. Each may be applied for now, or not.
  open: Set<Text> = Set(),
  // The open changes, and those that were only ruled out after a later one was kept.
  undecided: Set<Text> = Set(),
  // No change has been kept from this position on.
  kept_until: Size = 0,
  tries_left: Int = 0,
}

internal fn Search.new(
  schema: Schema<Value>,
  running: Map<Text, Value>,
  requested: Map<Text, Value>,
) -> Search<Value> {
  proved require schema.is_covered_by(running) and schema.is_covered_by(requested)

  Search { draft: Draft.new(schema, running, requested) }
}

// How many of a constraint's first fields are known to be closed, so that a deeper search needn't
// look at them again.
data Progress { position: Size = 0, closed: Size = 0 }

type Attempt = succeeded | impossible | gave_up

// Tries to decide the change at this position, if it's still open.
fn Search.take_turn(
  edit self,
  schema: Schema<Value>,
  running: Map<Text, Value>,
  requested: Map<Text, Value>,
  changes: [Text],
  at: Size,
  limit: SearchLimit,
) {
  proved require at < changes.size and @is_sound(schema, running, requested, changes)
  claim @is_sound(schema, running, requested, changes) and @open.size <= old @open.size
  claim every name in @undecided { (old @undecided).has(name) }
  claim if succeeds { Search.spend_try.calls.size <= limit }
  claim if (old self).rules_out_rightly(schema, running, requested, changes) {
    @rules_out_rightly(schema, running, requested, changes)
      and (not (old self).is_in_order(schema, running, requested, changes)
        or @is_in_order(schema, running, requested, changes))
  }

  claim if (old self).settles_small_groups(schema, changes, limit, at) {
    @settles_small_groups(schema, changes, limit, at + 1)
  }

  claim if applies_harmless(schema, running, requested, changes, old @draft.values) {
    applies_harmless(schema, running, requested, changes, @draft.values)
  }

  name = changes[at]
  if not @open.has(name) { return }
  prove every group: List<Text> {
    if schema.separates(group, changes) and group.has(name) { @stays_in(schema, group, name) }
  }

  spec start = self
  attempt = @decide(schema, running, requested, name, limit)
  proof start.keeps_harmless(@draft.values, schema, running, requested, changes, name)
  match attempt {
    :succeeded => {
      @undecided.swap_remove(name)
      @kept_until = max(@kept_until, at + 1)
    }
    // If a later change was kept first, a longer search might have given this one its room.
    :impossible => if @kept_until <= at { @undecided.swap_remove(name) }
    :gave_up => {}
  }

  prove every other in changes {
    @keeps(requested, other)
      == ((old self).keeps(requested, other) or (other == name and attempt is :succeeded))
  }

  prove every position, other in changes { other != name or position == at }

  proof start.still_rules_out_rightly(self, schema, running, requested, changes, name)

  // The decisions that were in order still are, and so is this one.
  prove if start.rules_out_rightly(schema, running, requested, changes)
      and start.is_in_order(schema, running, requested, changes) {
    @is_in_order(schema, running, requested, changes)
  } by {
    unfold start.rules_out_rightly(schema, running, requested, changes)
    unfold start.is_in_order(schema, running, requested, changes)
    unfold @is_in_order(schema, running, requested, changes)
    cases attempt
  }
}

// Keeps an open change or rules it out, unless that takes more tries than the limit. One that's
// ruled out stays so, since keeping other changes only leaves fewer combinations.
fn Search.decide(
  edit self,
  schema: Schema<Value>,
  running: Map<Text, Value>,
  requested: Map<Text, Value>,
  name: Str,
  limit: SearchLimit,
) -> Attempt {
  proved require schema.allows(@draft.values) and @is_ready(schema, running, requested)
  proved require @open.has(name) and not is_same(running, requested, name)
  proved require @draft.switched().is_empty()
  claim @draft.is_at_rest(schema, running, requested)
  claim schema.allows(@draft.values) and (old self).can_reach(@draft.values, running, requested)
  claim (result is :succeeded) == is_same(@draft.values, requested, name)
  claim if succeeds { Search.spend_try.calls.size <= limit }
  claim if is_same(old @draft.values, requested, name) {
    identical(@draft.values, old @draft.values)
  } else {
    (old self).spares(@draft.values, schema, running, requested, name)
  }

  claim @open.size <= old @open.size
  claim every other: Text {
    @open.has(other) == ((old @open).has(other) and (other != name or result is :gave_up))
  }

  // A change is only ruled out if no valid mixture has it.
  claim if result is :impossible {
    every goal: Map<Text, Value> {
      if schema.allows(goal) and (old self).can_reach(goal, running, requested) {
        is_same(goal, @draft.values, name)
      }
    }
  }

  claim if result is :gave_up {
    every group: List<Text> {
      if (old self).stays_in(schema, group, name) { not is_small(schema, group, limit) }
    }
  }

  spec before = self
  @open.swap_remove(name)
  prove every group: List<Text> {
    if group.has(name) { among(group, @open) < group.size }
  } by {
    fewer_among(@open, before.open, name)
  }

  if @draft.is_applied(name) { return :succeeded }

  @tries_left = limit
  spec start = self
  attempt = @try_switch(schema, running, requested, name, Place {})
  @draft.keep_switches()
  proof before.spares_at_first(@draft.values, schema, running, requested, name)
  proof before.spares_from(start, @draft.values, schema, running, requested, name)
  if attempt is :gave_up { @open.add(name) }
  attempt
}

// Applies the change to `name`, or takes it back if it's applied, and does the same to any open
// changes that this needs. If it can't, it leaves the values as they were. No constraint is
// broken apart from those that read `name`, and the suspects from the place `from` on.
fn Search.try_switch(
  edit self,
  schema: Schema<Value>,
  running: Map<Text, Value>,
  requested: Map<Text, Value>,
  name: Str,
  from: Place,
  done: Progress = Progress {},
) -> Attempt {
  proved require @is_ready(schema, running, requested) and not @open.has(name)
  proved require is_either(@draft.values, running, requested, name) and schema.fields.has(name)
  proved require every field in @draft.switched() { field != name and not @open.has(field) }
  proved require from.step < @draft.switched().size or from == Place {}
  proved require every position, constraint in schema.constraints {
    constraint.is_met(@draft.values)
      or is_suspect(schema, @draft.switched(), from, position)
      or constraint.fields.has(name)
  }

  proved require @has_closed(schema, done)
  claim @draft.is_of(schema, running, requested)
  claim result is :succeeded or @draft.switched() == (old @draft).switched()
  claim if result is :succeeded {
    schema.allows(@draft.values)
      and (old self).can_switch_to(@draft.values, running, requested, name)
  } else {
    every other: Text { is_same(@draft.values, old @draft.values, other) }
  }

  claim every other: Text { @open.has(other) == (old @open).has(other) }
  claim result is not :succeeded
    or (old self).spares(@draft.values, schema, running, requested, name)

  // It only says that a switch is impossible if no choice of the open changes makes it valid.
  claim if result is :impossible {
    every goal: Map<Text, Value> {
      if (old self).can_switch_to(goal, running, requested, name) { not schema.allows(goal) }
    }
  }

  // It tries each combination of the open changes that are linked to this one at most once. If the
  // constraints only link pairs, it never has a choice, so it tries each of those changes once.
  claim if result is :gave_up { @tries_left == 0 }
  claim (old self).needs_few_tries(schema, name, tries_wanted(old @tries_left, @tries_left, result))

  // No combination is tried for free, and none once the tries have run out.
  claim result is :gave_up or @tries_left < old @tries_left
  claim Search.spend_try.calls.size == old @tries_left - @tries_left
  claim old @tries_left < 0 or @tries_left >= 0
  claim @open.size <= old @open.size
  decreases @open.size

  spec start = self
  proof @affords_first_try(schema, name)
  if @tries_left == 0 { return :gave_up }
  @spend_try()

  @draft.switch(name)

  proof suspects_readers(schema, (old @draft).switched(), from, name)
  proof breaks_only_readers(schema, old @draft.values, @draft.values, name)
  proof start.spares_at_first(@draft.values, schema, running, requested, name)

  // If nothing is broken, this one switch is the answer.
  prove (old self).can_switch_to(@draft.values, running, requested, name)
  suspect = @draft.find_broken(from) else return :succeeded

  spec tried = self

  // A switch that didn't help stays out while the rest are tried, so no combination is tried twice.
  var attempt = Attempt.impossible, left_out = List<Text>()
  broken = schema.constraints[suspect.position]
  first = if done.position == suspect.position { done.closed } else { 0 }
  for at, other in broken.fields[first..] {
    invariant every field in broken.fields[..first + at] { not @open.has(field) }
    invariant every goal: Map<Text, Value> {
      if schema.allows(goal) and tried.can_reach(goal, running, requested) {
        every field in left_out { is_same(goal, tried.draft.values, field) }
      }
    }

    // Each switch so far has failed, been paid for and been undone.
    invariant attempt is :impossible
    invariant @draft.is_of(schema, running, requested)
      and @draft.switched() == tried.draft.switched()
    invariant Search.spend_try.calls.size == old @tries_left - @tries_left
    invariant @tries_left < old @tries_left
    invariant old @tries_left < 0 or @tries_left >= 0
    invariant every field: Text { is_same(@draft.values, tried.draft.values, field) }
    invariant every field: Text {
      (old @open).has(field) == (@open.has(field) or left_out.has(field))
    }

    // The changes that are left out stay closed, which leaves enough tries for the rest.
    invariant every field in left_out { not @open.has(field) }
    invariant @open.size + left_out.size <= old @open.size
    invariant start.can_afford(self, schema, name, broken.fields)

    spec before = self

    // The tries are paid for from here, before `other` is closed.
    prove start.can_afford(before, schema, name, schema.constraints[suspect.position].fields)

    if not @open.swap_remove(other) { continue }
    spec trying = self
    proof passes_suspects_on(schema, tried.draft, @draft, suspect, other)
    proof tried.looks_for_the_rest(trying, schema, running, requested, left_out, other)

    // allow(deep-input): each level uses up one of the tries, which the caller limits.
    attempt = @try_switch(schema, running, requested, other, suspect.next, Progress {
      position: suspect.position,
      closed: first + at + 1,
    })

    proof start.pays_for_try(before, trying, self, schema, name, suspect.position, other, attempt)
    proof start.spares_while_mending(
      tried.draft.values, trying, @draft.values, schema, running, requested, name, suspect.position,
      other,
    )

    left_out.push(other)

    // What the deeper search switched is open to this one too.
    prove if attempt is :succeeded {
      (old self).can_switch_to(@draft.values, running, requested, name)
    }

    if attempt is not :impossible { break }
  }

  // With all of its open fields left out, the broken constraint can't be mended.
  prove if attempt is :impossible {
    every goal: Map<Text, Value> {
      if schema.allows(goal) and tried.can_reach(goal, running, requested) {
        broken.is_met(goal)
          and every field in broken.fields { is_same(goal, tried.draft.values, field) }
      }
    }
  }

  proof same_verdict(broken, tried.draft.values)
  proof start.affords_stopping(self, schema, name, broken.fields)

  @open.extend(left_out)
  if attempt is not :succeeded { @draft.undo() }
  attempt
}

// This is called once for each combination that's tried, so that claims can count them.
fn Search.spend_try(edit self) { @tries_left -= 1 }

// The claims are written in terms of these definitions, which are never compiled.

// Whether two sets of values agree about one field.
internal spec fn is_same<Value: Owned + Copy + Equal>(
  a: Map<Text, Value>,
  b: Map<Text, Value>,
  name: Str,
) -> Bool {
  identical(a.get(name), b.get(name))
}

// Whether these are different fields, and each one's requested value isn't its running one.
internal spec fn are_changes<Value: Owned + Copy + Equal>(
  changes: [Text],
  schema: Schema<Value>,
  running: Map<Text, Value>,
  requested: Map<Text, Value>,
) -> Bool {
  changes.all_distinct(name => name) and every name in changes {
    running.has(name)
      and requested.has(name)
      and schema.fields.has(name)
      and not is_same(running, requested, name)
  }
}

// Whether `after` is `before`, with some of the changes given their requested values.
internal spec fn applies_some<Value: Owned + Copy + Equal>(
  changes: [Text],
  before: Map<Text, Value>,
  requested: Map<Text, Value>,
  after: Map<Text, Value>,
) -> Bool {
  every name: Text {
    is_same(after, before, name) or (changes.has(name) and is_same(after, requested, name))
  }
}

// Whether `after` is `before`, with all of the changes given their requested values.
internal spec fn applies_all<Value: Owned + Copy + Equal>(
  changes: [Text],
  before: Map<Text, Value>,
  requested: Map<Text, Value>,
  after: Map<Text, Value>,
) -> Bool {
  every name: Text {
    if changes.has(name) { is_same(after, requested, name) } else { is_same(after, before, name) }
  }
}

// Whether `goal` applies each of these changes that `values` does.
internal spec fn applies_as_much<Value: Owned + Copy + Equal>(
  changes: [Text],
  values: Map<Text, Value>,
  requested: Map<Text, Value>,
  goal: Map<Text, Value>,
) -> Bool {
  every name in changes {
    not is_same(values, requested, name) or is_same(goal, requested, name)
  }
}

// Whether every valid way to apply more of the changes to `values` uses only those in `open`.
internal spec fn leaves_only<Value: Owned + Copy + Equal>(
  open: Set<Text>,
  schema: Schema<Value>,
  values: Map<Text, Value>,
  requested: Map<Text, Value>,
  changes: [Text],
) -> Bool {
  every goal: Map<Text, Value> {
    if schema.allows(goal) and applies_some(changes, values, requested, goal) {
      every name: Text { open.has(name) or is_same(goal, values, name) }
    }
  }
}

// Whether each change is applied or undecided, or can't go with the earlier ones that are applied.
internal spec fn favors_earlier<Value: Owned + Copy + Equal>(
  schema: Schema<Value>,
  running: Map<Text, Value>,
  requested: Map<Text, Value>,
  changes: [Text],
  mixture: Mixture<Value>,
) -> Bool {
  every at, name in changes {
    mixture.undecided.has(name)
      or is_same(mixture.values, requested, name)
      or every goal: Map<Text, Value> {
        if schema.allows(goal)
            and applies_some(changes, running, requested, goal)
            and applies_as_much(changes[..at], mixture.values, requested, goal) {
          not is_same(goal, requested, name)
        }
      }
  }
}

// Whether the values meet each constraint that reads one of the group's fields.
internal spec fn meets_readers<Value: Owned + Copy + Equal>(
  schema: Schema<Value>,
  group: [Text],
  values: Map<Text, Value>,
) -> Bool {
  every constraint in schema.constraints {
    every name in constraint.fields { not group.has(name) or constraint.is_met(values) }
  }
}

// Whether these changes can't clash: once they're applied, each constraint that reads one of them
// is met, whichever of the other changes are applied too.
internal spec fn is_harmless<Value: Owned + Copy + Equal>(
  group: [Text],
  schema: Schema<Value>,
  running: Map<Text, Value>,
  requested: Map<Text, Value>,
  changes: [Text],
) -> Bool {
  (every name in group { changes.has(name) }) and every goal: Map<Text, Value> {
    if applies_some(changes, running, requested, goal)
        and every name in group { is_same(goal, requested, name) } {
      meets_readers(schema, group, goal)
    }
  }
}

// Whether `values` applies every group of changes that can't clash.
internal spec fn applies_harmless<Value: Owned + Copy + Equal>(
  schema: Schema<Value>,
  running: Map<Text, Value>,
  requested: Map<Text, Value>,
  changes: [Text],
  values: Map<Text, Value>,
) -> Bool {
  every group: List<Text> {
    if is_harmless(group, schema, running, requested, changes) {
      every name in group { is_same(values, requested, name) }
    }
  }
}

// Whether applying two changes to the values would break a constraint. A change that's its own
// partner is applied alone.
internal spec fn pair_clashes<Value: Owned + Copy + Equal>(
  schema: Schema<Value>,
  requested: Map<Text, Value>,
  values: Map<Text, Value>,
  name: Str,
  partner: Str,
) -> Bool {
  every goal: Map<Text, Value> {
    if every other: Text {
      is_same(goal, if other == name or other == partner { requested } else { values }, other)
    } {
      not schema.allows(goal)
    }
  }
}

// Whether a change is applied already, or else can't be, either alone or with one of the others.
internal spec fn is_applied_or_stuck<Value: Owned + Copy + Equal>(
  schema: Schema<Value>,
  requested: Map<Text, Value>,
  changes: [Text],
  values: Map<Text, Value>,
  name: Str,
) -> Bool {
  is_same(values, requested, name)
    or every partner in changes { pair_clashes(schema, requested, values, name, partner) }
}

// Whether that's true of each change in every group of up to 40 linked changes.
internal spec fn leaves_no_pair<Value: Owned + Copy + Equal>(
  schema: Schema<Value>,
  requested: Map<Text, Value>,
  changes: [Text],
  values: Map<Text, Value>,
) -> Bool {
  every group: List<Text> {
    if schema.separates(group, changes) and group.size <= 40 {
      every name in changes {
        not group.has(name) or is_applied_or_stuck(schema, requested, changes, values, name)
      }
    }
  }
}

// How many ways there are to choose some of `count` things.
internal spec fn combinations(count: Int) -> Int {
  claim result >= 1 and result > count

  if count <= 0 { 1 } else { 2 * combinations(count - 1) }
}

// Whether the limit is enough for a group of linked changes.
internal spec fn is_small<Value: Owned + Copy + Equal>(
  schema: Schema<Value>,
  group: [Text],
  limit: Int,
) -> Bool {
  combinations(group.size - 1) <= limit or (group.size <= limit and schema.links_only_pairs(group))
}

// Whether none of these names is in a small group of linked changes.
internal spec fn avoids_small_groups<Value: Owned + Copy + Equal>(
  names: Set<Text>,
  schema: Schema<Value>,
  changes: [Text],
  limit: Int,
) -> Bool {
  every group: List<Text> {
    if schema.separates(group, changes) and is_small(schema, group, limit) {
      every name in group { not names.has(name) }
    }
  }
}
