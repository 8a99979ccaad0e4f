// The invariants and the lemma which show that a group always knows if it's independent.

part of units

// Whether each of the sets lies inside one of `wider`.
spec fn is_finer(sets: UnionFind, wider: UnionFind) -> Bool {
  every member: Int {
    wider.smallest_in_set(sets.smallest_in_set(member)) == wider.smallest_in_set(member)
  }
}

// Whether the sets join no more than it takes to keep each list together.
spec fn joins_only(lists: [List<Size>], sets: UnionFind) -> Bool {
  every wider: UnionFind {
    if every members in lists { are_together(members, wider) } { is_finer(sets, wider) }
  }
}

// The same, for each field's components and constraints.
spec fn joins_only_for(fields: [Field], listed: Set<Text>, links: UnionFind) -> Bool {
  every wider: UnionFind {
    if every field in fields { is_joined(field, listed, wider) } { is_finer(links, wider) }
  }
}

// Whether a constraint reads a pending field that needs a component which isn't kept.
spec fn is_obstacle(position: Size, pending: [Field], listed: Set<Text>, is_kept: [Bool]) -> Bool {
  any field in pending {
    field.constraints.has(position) and any name in field.components {
      listed.position(name) is some(at) and is_kept.get(at) == false
    }
  }
}

// An independent set has all that's linked to its first component. That's the rest of its group,
// and if the group had an obstacle, it would be a component that isn't kept too.
proof fn Group.has_no_independent_part(
  self,
  pending: [Field],
  listed: Set<Text>,
  is_kept: [Bool],
  links: UnionFind,
  obstacles: [Size],
) {
  require is_kept.size == listed.size and joins_only_for(pending, listed, links)
  require not @components.is_empty() and @components.all_distinct(at => at)

  spec set = links.smallest_in_set(@components[0])

  require every at: Size {
    if @has(at) {
      at < listed.size and is_kept[at] and links.smallest_in_set(at) == set
    }
  }

  require every position in obstacles { is_obstacle(position, pending, listed, is_kept) }
  require @is_independent
    or any position in obstacles { links.smallest_in_set(listed.size + position) == set }

  claim @knows_independence(pending, listed)

  prove every subset: List<Size> {
    every wider: UnionFind {
      if is_one_set(subset, wider, pending, listed) and every at in subset { @has(at) } {
        @is_independent and subset.size >= @components.size
      }
    }
  } by {
    // Whatever the links join, the independent set keeps together.
    prove is_finer(links, wider)
    prove wider.smallest_in_set(subset[0]) == wider.smallest_in_set(set)

    // So it has the whole group.
    prove every at in @components { subset.has(at) }
    pigeonhole(@components, at => at, subset)
    prove every position in obstacles {
      wider.smallest_in_set(listed.size + position) != wider.smallest_in_set(set)
    }
  }
}
