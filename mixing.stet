// Chooses which changes to apply, so that the mixture of old and new values is valid and nothing
// waits that doesn't have to.
//
// It starts from the running values, which are valid, and applies one change at a time. If that
// breaks a constraint, only another change to one of that constraint's fields can mend it, so it
// tries each of those in turn. That finds changes which are only valid together, such as a minimum
// and a maximum, and never looks at fields that have nothing to do with the clash.

import ./schema { Schema }

// How many combinations to try for each change. It also limits the depth of the recursion.
pub type SearchLimit = Int where it >= 1

internal data Mixture<Value: Owned + Copy + Equal> {
  values: Map<Text, Value>,
  // The changes that are held back because the search reached its limit.
  undecided: Set<Text>,
}

// Gives as many of the fields in `changes` their requested values as the constraints allow. Earlier
// ones are tried first. `running` has to be valid, and `requested` has to have every field.
internal fn mix<Value: Owned + Copy + Equal>(
  schema: Schema<Value>,
  running: Map<Text, Value>,
  requested: Map<Text, Value>,
  changes: [Text],
  limit: SearchLimit,
) -> Mixture<Value> {
  // When nothing clashes, the limit mustn't matter.
  var all_applied = copy running
  for name in changes { all_applied[name] = requested[name] }
  if schema.first_broken(all_applied) is none {
    return Mixture { values: all_applied, undecided: Set() }
  }

  var search = Search { values: running, open: Set.of(changes), tries_left: 0 }
  loop {
    open_before = search.open.size
    for name in changes { search.decide(schema, requested, name, limit) }

    // Deciding one change can make another easy, so those that reached the limit get another turn.
    if search.open.size == open_before { break }
  }

  Mixture { values: search.values, undecided: search.open }
}

type Search<Value: Owned + Copy + Equal> {
  values: Map<Text, Value>,
  // The changes that have been neither applied nor ruled out.
  open: Set<Text>,
  tries_left: Int,
}

type Attempt = applied | impossible | gave_up

// Applies an open change or rules it out, unless that takes more tries than the limit. One that's
// ruled out stays so, since applying other changes only leaves fewer combinations.
fn Search.decide(
  edit self,
  schema: Schema<Value>,
  requested: Map<Text, Value>,
  name: Str,
  limit: SearchLimit,
) {
  if not @open.swap_remove(name) { return }
  @tries_left = limit
  if @try_apply(schema, requested, name, []) is :gave_up { @open.add(name) }
}

// Applies the change to `name`, along with any open changes that it needs, or else leaves the
// values and the open changes as they were. `unchecked` has the position of every constraint that
// may be broken, apart from those that read `name`.
fn Search.try_apply(
  edit self,
  schema: Schema<Value>,
  requested: Map<Text, Value>,
  name: Str,
  unchecked: [Size],
) -> Attempt {
  if @tries_left == 0 { return :gave_up }
  @tries_left -= 1

  previous = replace(edit @values[name], requested[name])
  suspects = unchecked + schema.fields[name].constraints
  broken_at = suspects.find_where(position => not schema.constraints[position].holds(@values))
    else return :applied

  // A change that didn't help stays out while the rest are tried, so no combination is tried twice.
  var attempt = Attempt.impossible, left_out = List<Text>()
  for other in schema.constraints[suspects[broken_at]].fields {
    if not @open.swap_remove(other) { continue }
    attempt = @try_apply(schema, requested, other, suspects[broken_at + 1..])
    if attempt is :applied { break }
    left_out.push(other)
    if attempt is :gave_up { break }
  }

  @open.extend(left_out)
  if attempt is not :applied { @values[name] = previous }
  attempt
}
