// The lemmas that turn what `mix` claims into what Settings claims.

part of reconfig

// Nothing is pending once the whole request is running.
proof fn nothing_remains<Value: Owned + Copy + Equal>(
  pending: Map<Text, Pending<Value>>,
  running: Map<Text, Value>,
  requested: Map<Text, Value>,
) {
  require is_remainder(pending, running, requested)
  require every name: Text { is_same(running, requested, name) }
  claim pending.is_empty()
}

// What `mix` claims about the order of its changes holds for the order of the fields.
proof fn Settings.order_carries_over(
  self,
  before: Map<Text, Value>,
  restarting: [Text],
  changes: [Text],
  mixture: Mixture<Value>,
) {
  require identical(@running, mixture.values) and @schema.orders(changes)
  require mixtures.applies_some(changes, before, @requested, @running)
  require every name: Text {
    changes.has(name)
      == (@schema.is_free(name, restarting) and before.get(name) != @requested.get(name))
  }

  require every name, change in @pending {
    (change.reason is :undecided(_))
      == (mixture.undecided.has(name) and @schema.is_free(name, restarting))
  }

  require mixtures.favors_earlier(@schema, before, @requested, changes, mixture)
  claim @favors_earlier_fields(before, restarting)
}

// What `mix` claims about small groups holds for the reasons that are pending.
proof fn Settings.limit_carries_over(
  self,
  before: Map<Text, Value>,
  restarting: [Text],
  changes: [Text],
  undecided: Set<Text>,
) {
  require every name in changes {
    @schema.is_free(name, restarting) and before.get(name) != @requested.get(name)
  }

  require every name, change in @pending {
    change.reason is not :undecided(_) or undecided.has(name)
  }

  require mixtures.avoids_small_groups(undecided, @schema, changes, @search_limit)
  claim @settles_small_groups(before, restarting)

  prove every name in changes {
    @schema.changes_between(before, @requested, restarting).has(name)
  }
}

// What `mix` claims about harmless changes holds for any list of the same changes.
proof fn Settings.harmless_carries_over(
  self,
  before: Map<Text, Value>,
  restarting: [Text],
  changes: [Text],
) {
  require every name: Text {
    changes.has(name)
      == (@schema.is_free(name, restarting) and before.get(name) != @requested.get(name))
  }

  require mixtures.applies_harmless(@schema, before, @requested, changes, @running)
  claim @runs_harmless_changes(before, restarting)

  spec listed = @schema.changes_between(before, @requested, restarting)
  prove every name: Text { listed.has(name) == changes.has(name) }
}

// So does what it claims about pairs.
proof fn Settings.pairs_carry_over(
  self,
  before: Map<Text, Value>,
  restarting: [Text],
  changes: [Text],
) {
  require every name: Text {
    changes.has(name)
      == (@schema.is_free(name, restarting) and before.get(name) != @requested.get(name))
  }

  require @search_limit < default_search_limit
    or mixtures.leaves_no_pair(@schema, @requested, changes, @running)
  claim @leaves_no_pair(before, restarting)

  spec listed = @schema.changes_between(before, @requested, restarting)
  prove every name: Text { listed.has(name) == changes.has(name) }
  prove every group: List<Text> {
    if @schema.separates(group, listed) { @schema.separates(group, changes) }
  }
}
