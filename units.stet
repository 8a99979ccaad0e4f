// Sorts the components that need a restart into units, and the units into linked groups, and lists
// the sets of them that a schedule considers.
//
// A component is known here by its position in the list of restarts.

import graph { UnionFind }
import ./schema { Field }

// The most linked units of which every set is considered.
const largest_split_group = 10

// Components that have to restart together, since pending fields need them together.
type Unit = List<Size>

// Units that constraints link to each other, and to no others.
internal data Group { components: List<Size>, units: List<Unit> }

// A set of components that could be a stage, in rising order.
internal data Candidate { components: List<Size>, is_marked: Bool = false }

// Returns the groups of the `listed` components, which have to include all that the fields need. A
// unit with a spared component is left out, and its fields link nothing.
internal fn groups(pending: [Field], listed: Set<Text>, spared: [Text]) -> List<Group> {
  claim every group in result {
    every name in spared {
      if listed.position(name) is some(at) { not group.has(at) }
    }
  }

  unit_of = join_all(pending.map(field => positions(field.components, listed))).labels(listed.size)
  left_out = Set.of(spared.filter_map(name => listed.position(name)).map(at => unit_of[at]))
  is_kept = unit_of.map(unit => not left_out.has(unit))

  linking = pending.filter(field => positions(field.components, listed).all(at => is_kept[at]))
  group_of = join_all(linking.map(field => linked_by(field, listed))).labels(listed.size)
  kept = List.filled_by(listed.size, at => Size(at)).filter(at => is_kept[at])
  kept.group_by(at => group_of[at]).values().map(components => {
    Group { components, units: components.group_by(at => unit_of[at]).values() }
  })
}

// A pending field links its components and its constraints, which are numbered after those.
fn linked_by(field: Field, listed: Set<Text>) -> List<Size> {
  positions(field.components, listed) + field.constraints.map(at => Size(listed.size + at))
}

fn positions(components: [Text], listed: Set<Text>) -> List<Size> {
  components.map(name => listed.position(name) else panic("it isn't listed"))
}

// Puts each list's members in one set, and merges the sets that overlap.
fn join_all(lists: [List<Size>]) -> UnionFind {
  var sets = UnionFind.new()
  for members in lists {
    for member in members { _ = sets.union(members[0], member) }
  }

  sets
}

// Returns the sets of `size` components that are considered, with the winner of a tie first.
internal fn considered(groups: [Group], size: Int) -> List<Candidate> {
  claim every candidate in result {
    every at in candidate.components {
      any group in groups { group.has(at) }
    }
  }

  groups.flat_map(group => group.candidates(size)).sorted_by(candidate => candidate.components[..])
}

fn Group.candidates(self, size: Int) -> List<Candidate> {
  claim every candidate in result {
    every at in candidate.components { @has(at) }
  }

  if size > @components.size { return [] }
  is_large = @units.size > largest_split_group
  if size == @components.size {
    return [Candidate { components: @components, is_marked: is_large }]
  }

  most_units = if is_large { 2 } else { @units.size }
  unions(@units, size, most_units).map(components => Candidate { components: components.sorted() })
}

// Returns each way to make up `size` components from at most `most_units` of the units.
fn unions(units: [Unit], size: Int, most_units: Int) -> List<List<Size>> {
  claim every union in result {
    every component in union {
      any unit in units { unit.has(component) }
    }
  }

  claim terminates

  var found = List<List<Size>>()
  for at, unit in units {
    if unit.size == size {
      found.push(unit)
    } else if unit.size < size and most_units > 1 {
      // allow(deep-input): each level takes one unit, and a set has at most 10.
      for rest in unions(units[at + 1..], size - unit.size, most_units - 1) {
        found.push(unit + rest)
      }
    }
  }

  found
}

// The claims are written in terms of these definitions, which are never compiled.

internal spec fn Group.has(self, component: Size) -> Bool {
  @components.has(component) or any unit in @units { unit.has(component) }
}
