// Puts the restarts in stages, by rehearsing them on a copy of the settings.

part of reconfig

// An order of restarts. It holds names and never a value, which could be a secret.
pub data Schedule {
  stages: List<Stage>,
  // The fields that are still pending after the last stage, in the order that they were declared.
  waiting: List<Text>,
}

pub data Stage {
  // The components to restart together, in the order of `Settings.restarts`.
  components: List<Text>,
  // Every field that then takes effect, in the order that they were declared.
  fields: List<Text>,
  // Whether it has too many units to try every split, so that a smaller stage might have done.
  is_marked: Bool = false,
}

Stage is Shown {
  fn text(self) -> Text {
    mark = if @is_marked { " (too many to try every split)" } else { "" }
    "restart {@components.join(", ")} to apply: {@fields.join(", ")}{mark}"
  }
}

// Returns an order in which to restart the components, each once, and as few at a time as will do.
// It leaves out those that are spared, and any that would need another restart because of them.
pub fn Settings.schedule(self, spared: [Text] = []) -> Schedule {
  // The schedule comes true.
  claim @after(result.stages) is some(end) and end.pending.keys() == result.waiting

  // No component is in two stages, or needs a restart after its stage, and a spared one is in none.
  claim share_no_component(result.stages) and @needs_no_second_restart(result.stages)
  claim every stage in result.stages { @may_schedule(stage.components, spared) }

  // With nothing spared, it runs the whole request, whatever the search limit.
  claim if spared.is_empty() {
    result.waiting.is_empty() and @after(result.stages) is some(end) and end.running == @requested
  }

  var rehearsal = copy self, stages = List<Stage>()
  while rehearsal.smallest_ready(spared) is some((components, is_marked)) {
    invariant @after(stages) is some(reached) and identical(reached, rehearsal)
    invariant rehearsal.is_done_with(stages) and identical(rehearsal.requested, @requested)
    invariant every component: Text {
      if rehearsal.waits_for(component) { @waits_for(component) }
    }

    invariant share_no_component(stages) and @needs_no_second_restart(stages)
    invariant every stage in stages { @may_schedule(stage.components, spared) }

    spec earlier = stages
    fields = rehearsal.restart_ready(components)
    stages.push(Stage { components, fields, is_marked })
    prove every count in 0..=earlier.size { identical(stages[..count], earlier[..count]) }
  }

  Schedule { stages, waiting: rehearsal.pending.keys() }
}

// Returns the smallest ready set of components that's considered, and whether it's marked.
fn Settings.smallest_ready(self, spared: [Text]) -> (List<Text>, Bool)? {
  claim if result is some((components, _)) {
    @may_schedule(components, spared) and @is_ready(components)
  }

  claim if result is none and spared.is_empty() { @pending.is_empty() }

  listed = Set.of(@restarts())
  groups = units.groups(@pending_fields(), listed, spared)
  prove if listed.is_empty() { @pending.is_empty() } by {
    prove every name, _ in @pending {
      every component in @schema.fields[name].components { listed.has(component) }
    }
  }

  var search = Search.new(@schema, @running, @requested)
  for smaller in 0..listed.size {
    // With nothing spared, it never gets past the size of a whole group.
    invariant not spared.is_empty() or every group in groups { group.components.size > smaller }

    candidates = units.considered(groups, smaller + 1)
    if @first_ready(edit search, candidates, listed, spared) is some(ready) { return ready }
  }

  prove not spared.is_empty() or groups.size == 0 or groups[0].components.size <= listed.size
  none
}

fn Settings.first_ready(
  self,
  edit search: Search<Value>,
  candidates: [units.Candidate],
  listed: Set<Text>,
  spared: [Text],
) -> (List<Text>, Bool)? {
  proved require search.draft.is_of(@schema, @running, @requested)
  claim if result is some((components, _)) {
    @is_ready(components) and every name in components {
      listed.position(name) is some(at)
        and any candidate in candidates { candidate.components.has(at) }
    }
  } else {
    // With nothing spared, a whole group is always ready.
    not spared.is_empty() or every candidate in candidates {
      not candidate.is_whole_group
        or not units.is_whole(candidate.components, @pending_fields(), listed)
    }
  }

  for tried, candidate in candidates {
    invariant not spared.is_empty() or every earlier in candidates[..tried] {
      not earlier.is_whole_group
        or not units.is_whole(earlier.components, @pending_fields(), listed)
    }

    components = candidate.components.map(at => copy listed.key_at(at))
    must_be_ready = candidate.is_whole_group and spared.is_empty()
    if not must_be_ready and not @looks_ready(edit search, components) { continue }

    proof @whole_group_is_independent(candidate.components, @pending_fields(), listed, components)
    if @is_ready(components) { return (components, candidate.is_marked) }
  }

  none
}

fn Settings.pending_fields(self) -> List<declared.Field> {
  @pending.keys().map(name => @schema.fields[name])
}

// Gives the answer of `is_ready` for far less work, as it leaves out the changes that aren't linked
// to these components' own. That's only tested, so a set that passes is then tried in full.
fn Settings.looks_ready(self, edit search: Search<Value>, components: [Text]) -> Bool {
  proved require search.draft.is_of(@schema, @running, @requested)

  needed = @pending.keys().filter(name => @schema.fields[name].needs_any(components))
  changes = @schema.linked_to(
    needed,
    name => @pending.has(name) and @schema.fields[name].can_change(components),
  )
  search.would_apply(changes, needed, @search_limit)
}

// Whether restarting just these components would apply every pending change that needs any of them.
fn Settings.is_ready(self, components: [Text]) -> Bool {
  claim if @is_independent(components) { result }

  mixture = @mixture(@requested, components)
  prove every group: List<Text> {
    if @frees_whole_group(components, group) {
      every name in group { is_same(mixture.values, @requested, name) }
    }
  } by {
    @whole_group_is_harmless(
      components,
      group,
      free_changes(@schema, @running, @requested, components),
    )
  }

  @pending.all((name, change) => {
    not @schema.fields[name].needs_any(components) or mixture.values[name] == change.value
  })
}

// Restarts a ready set, and returns the fields that change.
fn Settings.restart_ready(edit self, components: [Text]) -> List<Text> {
  proved require @is_ready(components)
  claim every component: Text {
    if @waits_for(component) {
      (old self).waits_for(component) and not components.has(component)
    }
  }

  // The restart runs the very mixture that showed the set to be ready.
  spec values = @mixture(@requested, components).values
  prove every name, _ in @pending {
    if @schema.fields[name].needs_any(components) { values.get(name) == @requested.get(name) }
  }

  plan = @restart(components)
  prove identical(@running, values)
  prove every name, _ in @pending { (old @pending).has(name) }
  prove every name, _ in @pending { not @schema.fields[name].needs_any(components) }
  plan.changed
}

// The claims are written in terms of these definitions, which nothing else calls.

// The settings after a stage has restarted, or none if that doesn't change exactly its fields.
fn Settings.after_stage(self, stage: Stage) -> Settings<Value>? {
  var next = copy self
  if next.restart(stage.components).changed == stage.fields { next } else { none }
}

// The same for several stages, in order.
pub spec fn Settings.after(self, stages: [Stage]) -> Settings<Value>? {
  last = stages.last() else return self
  before = try @after(stages[..stages.size - 1])
  before.after_stage(last)
}

pub spec fn share_no_component(stages: [Stage]) -> Bool {
  every later in 0..stages.size {
    every at in 0..later {
      every component in stages[at].components { not stages[later].components.has(component) }
    }
  }
}

// Whether each of these components needs a restart, and isn't spared.
pub spec fn Settings.may_schedule(self, components: [Text], spared: [Text]) -> Bool {
  every component in components { @waits_for(component) and not spared.has(component) }
}

// Whether no component of these stages needs a restart.
pub spec fn Settings.is_done_with(self, stages: [Stage]) -> Bool {
  every stage in stages {
    every component in stage.components { not @waits_for(component) }
  }
}

// Whether that's true of the stages so far, at each point as they're followed.
pub spec fn Settings.needs_no_second_restart(self, stages: [Stage]) -> Bool {
  every count in 0..=stages.size {
    @after(stages[..count]) is some(reached) and reached.is_done_with(stages[..count])
  }
}
