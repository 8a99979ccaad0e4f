// Says whether `mix` would apply the changes that some components need, with far less work than it
// takes to find all that it would apply.

part of mixing

// `changes` has the `needed` ones and those that are linked to them, in order. No others could
// affect the answer. This leaves no change applied, so one search can be asked many times.
internal fn Search.would_apply(
  edit self,
  schema: Schema<Value>,
  running: Map<Text, Value>,
  requested: Map<Text, Value>,
  changes: [Text],
  needed: [Text],
  limit: SearchLimit,
) -> Bool {
  @open = Set.of(changes).difference(Set.of(needed))
  if @rules_out(schema, running, requested, needed, limit) { return false }

  // They may be valid, and yet lose their room to an earlier change, or not be found in time.
  @decide_all(schema, running, requested, changes, limit)
  are_applied = needed.all(name => @draft.is_applied(name))
  for name in changes {
    if @draft.is_applied(name) { @draft.switch(name) }
  }

  @draft.keep_switches()
  are_applied
}

// Whether one search shows that no choice of the open changes makes the needed ones valid.
fn Search.rules_out(
  edit self,
  schema: Schema<Value>,
  running: Map<Text, Value>,
  requested: Map<Text, Value>,
  needed: [Text],
  limit: SearchLimit,
) -> Bool {
  last = needed.last() else return false
  for name in needed { @draft.switch(name) }

  // The search could spend all of its tries before it came to a constraint that nothing can mend.
  var is_impossible = @breaks_for_good(schema, schema.readers_of(needed))
  if not is_impossible {
    @draft.undo()
    @tries_left = limit
    is_impossible = @try_switch(schema, running, requested, last, Place {}) is :impossible
  }

  while @draft.undo() {}
  is_impossible
}

// Whether one of the suspects is broken, and reads no open change.
fn Search.breaks_for_good(edit self, schema: Schema<Value>, suspects: [Size]) -> Bool {
  for position in suspects {
    if schema.constraints[position].fields.any(name => @open.has(name)) { continue }
    if not @draft.holds(position) { return true }
  }

  false
}
