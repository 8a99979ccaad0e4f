// Sorts the components that need a restart into units, and the units into linked groups.
//
// A component is known here by its position in the list of restarts.

import graph { UnionFind }
import ./schema { Field }

// Components that have to restart together, since pending fields need them together.
type Unit = List<Size>

// Units that constraints link to each other, and to no others.
internal data Group { components: List<Size>, units: List<Unit> }

// Returns the groups of the `listed` components, which have to include all that the fields need.
internal fn groups(pending: [Field], listed: Set<Text>) -> List<Group> {
  var units = UnionFind.new(), links = UnionFind.new()
  for field in pending {
    join(edit units, positions(field.components, listed))
    join(edit links, linked_by(field, listed))
  }

  unit_of = units.labels(listed.size)
  group_of = links.labels(listed.size)
  all = List.filled_by(listed.size, at => Size(at))
  all.group_by(at => group_of[at]).values().map(components => {
    Group { components, units: components.group_by(at => unit_of[at]).values() }
  })
}

// A pending field links its components and its constraints, which are numbered after those.
fn linked_by(field: Field, listed: Set<Text>) -> List<Size> {
  positions(field.components, listed) + field.constraints.map(at => Size(listed.size + at))
}

fn positions(components: [Text], listed: Set<Text>) -> List<Size> {
  components.map(name => listed.position(name) else panic("it isn't listed"))
}

fn join(edit sets: UnionFind, members: [Size]) {
  for member in members { _ = sets.union(members[0], member) }
}
