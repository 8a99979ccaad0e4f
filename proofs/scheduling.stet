// The lemmas which show that a whole group is ready, so that a schedule with nothing spared can
// always go on.

part of reconfig

// Whether restarting these components frees a group of pending fields that has all of theirs, and
// that no constraint links to another pending field.
spec fn Settings.frees_whole_group(self, components: [Text], group: [Text]) -> Bool {
  @schema.separates(group, @pending.keys())
    and (every name in group { @pending.has(name) and @schema.is_free(name, components) })
    and every name, field in @schema.fields {
      every component in field.components {
        if @pending.has(name) and components.has(component) { group.has(name) }
      }
    }
}

spec fn Settings.is_independent(self, components: [Text]) -> Bool {
  any group: List<Text> { @frees_whole_group(components, group) }
}

// Once such a group is applied, its constraints read only requested values, and those are valid.
proof fn Settings.whole_group_is_harmless(
  self,
  components: [Text],
  group: [Text],
  changes: [Text],
) {
  require @frees_whole_group(components, group)
  require every name: Text {
    changes.has(name) == (@schema.is_free(name, components) and @pending.has(name))
  }

  claim mixtures.is_harmless(group, @schema, @running, @requested, changes)

  prove every goal: Map<Text, Value> {
    every constraint in @schema.constraints {
      if mixtures.applies_some(changes, @running, @requested, goal)
          and (every name in group { is_same(goal, @requested, name) })
          and any name in constraint.field_names { group.has(name) } {
        constraint.is_met(goal)
      }
    }
  } by {
    prove every name in constraint.field_names { is_same(goal, @requested, name) }
    mixtures.same_verdict(constraint, @requested)
  }
}

// The fields that were put in a set with a whole group's components are such a group.
proof fn Settings.whole_group_is_independent(
  self,
  group: [Size],
  fields: [declared.Field],
  listed: Set<Text>,
  components: [Text],
) {
  require every name, _ in @pending { fields.has(@schema.fields[name]) }
  require every name: Text {
    components.has(name) == (listed.position(name) is some(at) and group.has(at))
  }

  claim if units.is_independent(group, fields, listed) { @is_independent(components) }

  prove every links: UnionFind {
    if units.is_one_set(group, links, fields, listed) { @is_independent(components) }
  } by {
    set = links.smallest_in_set(group[0])
    names = @pending.keys().filter(
      name => @schema.fields.get(name) is some(field) and units.set_of(field, listed, links) == set
    )
    prove @schema.separates(names, @pending.keys())
    prove @frees_whole_group(components, names)
  }
}
