// Sorts the components that need a restart into units, and the units into linked groups, and lists
// the sets of them that a schedule considers.
//
// A component is known here by its number in the list of restarts, counting from 0.

part proofs/units

import graph { UnionFind }
import ./schema { Field }

// The most linked units of which every set is considered.
const largest_split_group = 10

// Components that have to restart together, since pending fields need them together.
type Unit = List<Size>

// Units that constraints link to each other, and to no other group.
internal data Group {
  components: List<Size>,
  units: List<Unit>,
  // Whether nothing links it to a unit that's left out either. Then the whole group is ready.
  is_independent: Bool = true,
}

// A set of components that could be a stage, in rising order.
internal data Candidate {
  components: List<Size>,
  // Whether it's the whole of an independent group.
  is_independent: Bool = false,
  is_marked: Bool = false,
}

// Returns the groups of the `listed` components, which have to include all that the fields need. A
// unit with a spared component is left out, and its fields link nothing.
internal fn groups(pending: [Field], listed: Set<Text>, spared: [Text]) -> List<Group> {
  claim every group in result {
    every name in spared {
      if listed.position(name) is some(at) { not group.has(at) }
    }
  }

  claim if spared.is_empty() {
    result.is_empty() == listed.is_empty()
      and every group in result { is_independent(group.components, pending, listed) }
  }

  claim every group in result { group.knows_independence(pending, listed) }

  unit_of = join_all(pending.map(field => numbers_of(field.components, listed))).labels(listed.size)
  left_out = Set.of(spared.filter_map(name => listed.position(name)).map(at => unit_of[at]))
  is_kept = unit_of.map(unit => not left_out.has(unit))

  // A spared component's own unit is left out.
  prove every name in spared {
    if listed.position(name) is some(at) { not is_kept[at] }
  }

  (linking, obstacles) = set_aside(pending, listed, is_kept)
  links = link(linking, listed)
  group_of = links.labels(listed.size)
  spec joined = links
  obstructed = sets_of(obstacles, listed, links)
  kept = List.filled_by(listed.size, at => Size(at)).filter(at => is_kept[at])
  found = split(kept, group_of).map(components => {
    Group {
      components,
      units: split(components, unit_of),
      is_independent: not obstructed.has(group_of[components[0]]),
    }
  })

  // Grouping adds no component.
  prove every group in found {
    every at in group.components { is_kept[at] }
  }

  prove every group in found {
    every unit in group.units {
      every at in unit { group.components.has(at) }
    }
  }

  // With nothing spared, every component is kept and every field links.
  prove if spared.is_empty() {
    every group in found { is_one_set(group.components, joined, pending, listed) }
  } by {
    prove not is_kept.has(false)
    prove every field in pending { is_joined(field, listed, joined) }
    prove every at: Size { kept.has(at) == (at < listed.size) }
  }

  prove every group in found { group.knows_independence(pending, listed) } by {
    group.has_no_independent_part(pending, listed, is_kept, joined, obstacles)
  }

  found
}

// Gathers the components that have the same label.
fn split(components: [Size], labels: [Size]) -> List<List<Size>> {
  proved require every at in components { at < labels.size }
  claim result.is_empty() == components.is_empty()
  claim every members in result {
    not members.is_empty() and every at: Size {
      members.has(at) == (components.has(at) and labels.get(at) == labels.get(members[0]))
    }
  }

  claim if components.all_distinct(at => at) {
    every members in result { members.all_distinct(at => at) }
  }

  by_label = components.group_by(at => labels[at])
  prove every label, members in by_label { members == components.filter(at => labels[at] == label) }

  by_label.values()
}

// Returns the fields whose components are all kept, and the constraints that read any other.
fn set_aside(pending: [Field], listed: Set<Text>, is_kept: [Bool]) -> (List<Field>, List<Size>) {
  claim every field in result.0 { pending.has(field) }
  claim is_kept.has(false) or every field in pending { result.0.has(field) }
  claim every position in result.1 { is_obstacle(position, pending, listed, is_kept) }

  var linking = List<Field>(), obstacles = List<Size>()
  for field in pending {
    if numbers_of(field.components, listed).all(at => is_kept[at]) {
      linking.push(field)
    } else {
      obstacles.extend(field.constraints)
    }
  }

  (linking, obstacles)
}

// A pending field links its components and its constraints, which are numbered after those.
fn link(fields: [Field], listed: Set<Text>) -> UnionFind {
  claim every field in fields { is_joined(field, listed, result) }
  claim joins_only_for(fields, listed, result)

  join_all(fields.map(field => {
    numbers_of(field.components, listed)
      + field.constraints.map(position => Size(listed.size + position))
  }))
}

// Returns the sets that `link` put these constraints in.
fn sets_of(constraints: [Size], listed: Set<Text>, take links: UnionFind) -> Set<Size> {
  claim every set in result {
    any position in constraints { set == (old links).smallest_in_set(listed.size + position) }
  }

  var sets = Set<Size>()
  for position in constraints {
    invariant every member: Int {
      links.smallest_in_set(member) == (old links).smallest_in_set(member)
    }

    sets.add(links.find(listed.size + position))
  }

  sets
}

fn numbers_of(components: [Text], listed: Set<Text>) -> List<Size> {
  components.map(name => listed.position(name) else panic("it isn't listed"))
}

// Puts each list's members in one set, and merges the sets that overlap.
fn join_all(lists: [List<Size>]) -> UnionFind {
  claim every members in lists { are_together(members, result) }
  claim joins_only(lists, result)

  var sets = UnionFind.new()
  for done, members in lists {
    // Merging two sets never parts what's already together.
    invariant every earlier in lists[..done] { are_together(earlier, sets) }
    invariant joins_only(lists, sets)

    for at, member in members {
      invariant are_together(members[..at], sets) and joins_only(lists, sets)

      _ = sets.union(members[0], member)
    }
  }

  sets
}

// Returns the sets of `size` components that are considered, with the winner of a tie first.
internal fn considered(groups: [Group], size: Int) -> List<Candidate> {
  claim every candidate in result {
    any group in groups { group.offers(candidate) }
  }

  // A whole group is always considered.
  claim every group in groups {
    group.components.size != size
      or any candidate in result { candidate.components == group.components }
  }

  groups.flat_map(group => group.candidates(size)).sorted_by(candidate => candidate.components[..])
}

fn Group.candidates(self, size: Int) -> List<Candidate> {
  claim every candidate in result { @offers(candidate) }

  claim if size == @components.size { result is [whole] and whole.components == @components }

  if size > @components.size { return [] }
  is_large = @units.size > largest_split_group
  if size == @components.size {
    return [
      Candidate { components: @components, is_independent: @is_independent, is_marked: is_large },
    ]
  }

  most_units = if is_large { 2 } else { @units.size }
  unions(@units, size, most_units).map(components => Candidate { components: components.sorted() })
}

// Returns each way to make up `size` components from at most `most_units` of the units.
fn unions(units: [Unit], size: Int, most_units: Int) -> List<List<Size>> {
  claim every union in result {
    union.size == size and every component in union {
      any unit in units { unit.has(component) }
    }
  }

  claim terminates

  var found = List<List<Size>>()
  for at, unit in units {
    if unit.size == size {
      found.push(unit)
    } else if unit.size < size and most_units > 1 {
      // allow(deep-input): each level takes one unit, and a set has at most 10.
      for rest in unions(units[at + 1..], size - unit.size, most_units - 1) {
        found.push(unit + rest)
      }
    }
  }

  found
}

// The claims are written in terms of these definitions, which are never compiled.

internal spec fn Group.has(self, component: Size) -> Bool {
  @components.has(component) or any unit in @units { unit.has(component) }
}

// Whether a candidate is from this group, and is either smaller or else just as independent.
internal spec fn Group.offers(self, candidate: Candidate) -> Bool {
  (every at in candidate.components { @has(at) })
    and (candidate.components.size < @components.size
      or candidate.is_independent == @is_independent)
}

// Whether no part of this group is independent unless it's the whole, and the group says so.
internal spec fn Group.knows_independence(self, pending: [Field], listed: Set<Text>) -> Bool {
  opaque
  every subset: List<Size> {
    if is_independent(subset, pending, listed) and every at in subset { @has(at) } {
      @is_independent and subset.size >= @components.size
    }
  }
}

spec fn are_together(members: [Size], sets: UnionFind) -> Bool {
  every member in members {
    sets.smallest_in_set(member) == sets.smallest_in_set(members[0])
  }
}

// The set that has a field's first component, or else its first constraint.
internal spec fn set_of(field: Field, listed: Set<Text>, links: UnionFind) -> Int? {
  if field.components.first() is some(name) {
    return links.smallest_in_set(try listed.position(name))
  }

  links.smallest_in_set(listed.size + (try field.constraints.first()))
}

// Whether all of a field's components and constraints are in that set.
spec fn is_joined(field: Field, listed: Set<Text>, links: UnionFind) -> Bool {
  set = set_of(field, listed, links)
  (every name in field.components {
    listed.position(name) is some(at) and set == links.smallest_in_set(at)
  })
    and every position in field.constraints { set == links.smallest_in_set(listed.size + position) }
}

// Whether these are just the components of one set, and no pending field spans two sets.
internal spec fn is_one_set(
  components: [Size],
  links: UnionFind,
  pending: [Field],
  listed: Set<Text>,
) -> Bool {
  first = components.first() else return false
  (every field in pending { is_joined(field, listed, links) }) and every at: Size {
    components.has(at)
      == (at < listed.size and links.smallest_in_set(at) == links.smallest_in_set(first))
  }
}

// Whether nothing links these components to any other.
internal spec fn is_independent(components: [Size], pending: [Field], listed: Set<Text>) -> Bool {
  1 <= components.size <= listed.size
    and any links: UnionFind { is_one_set(components, links, pending, listed) }
}
