// Puts the restarts in stages, by rehearsing them on a copy of the settings.

part of reconfig

// An order of restarts. It holds names and never a value, which could be a secret.
pub data Schedule {
  stages: List<Stage>,
  // The fields that are still pending after the last stage, in the order that they were declared.
  waiting: List<Text>,
}

pub data Stage {
  // The components to restart together, in the order of `Settings.restarts`.
  components: List<Text>,
  // Every field that then takes effect, in the order that they were declared.
  fields: List<Text>,
  // Whether it has too many units to try every split, so that a smaller stage might have done.
  is_marked: Bool = false,
}

Stage is Shown {
  fn text(self) -> Text {
    mark = if @is_marked { " (too many to try every split)" } else { "" }
    "restart {@components.join(", ")} to apply: {@fields.join(", ")}{mark}"
  }
}

// Returns an order in which to restart the components, each once, and as few at a time as will do.
// It leaves out those that are spared, and any that would need another restart because of them.
pub fn Settings.schedule(self, spared: [Text] = []) -> Schedule {
  // The schedule comes true.
  claim @after(result.stages) is some(end) and end.pending.keys() == result.waiting

  // No component is in two stages, or needs a restart after its stage, and a spared one is in none.
  claim share_no_component(result.stages) and @needs_no_second_restart(result.stages)
  claim every stage in result.stages { @may_schedule(stage.components, spared) }

  // With nothing spared, it runs the whole request, whatever the search limit.
  claim if spared.is_empty() {
    result.waiting.is_empty() and @after(result.stages) is some(end) and end.running == @requested
  }

  var rehearsal = copy self, stages = List<Stage>()
  while rehearsal.smallest_ready(spared) is some(ReadySet { components, is_marked }) {
    invariant @after(stages) is some(reached) and identical(reached, rehearsal)
    invariant rehearsal.is_done_with(stages) and identical(rehearsal.requested, @requested)
    invariant every component: Text {
      if rehearsal.waits_for(component) { @waits_for(component) }
    }

    invariant share_no_component(stages) and @needs_no_second_restart(stages)
    invariant every stage in stages { @may_schedule(stage.components, spared) }

    spec earlier = stages
    fields = rehearsal.restart_ready(components)
    stages.push(Stage { components, fields, is_marked })
    prove every count in 0..=earlier.size { identical(stages[..count], earlier[..count]) }
  }

  Schedule { stages, waiting: rehearsal.pending.keys() }
}

// Restarts a ready set, and returns the fields that change.
fn Settings.restart_ready(edit self, components: [Text]) -> List<Text> {
  proved require @is_ready(components)
  claim every component: Text {
    if @waits_for(component) {
      (old self).waits_for(component) and not components.has(component)
    }
  }

  // The restart runs the very mixture that showed the set to be ready.
  spec values = @mixture(@requested, components).values
  prove every name, _ in @pending {
    if @schema.fields[name].needs_any(components) { values.get(name) == @requested.get(name) }
  }

  plan = @restart(components)
  prove identical(@running, values)
  prove every name, _ in @pending { (old @pending).has(name) }
  prove every name, _ in @pending { not @schema.fields[name].needs_any(components) }
  plan.changed
}

// The claims are written in terms of these definitions, which nothing else calls.

// The settings after a stage has restarted, or none if that doesn't change exactly its fields.
fn Settings.after_stage(self, stage: Stage) -> Settings<Value>? {
  var next = copy self
  if next.restart(stage.components).changed == stage.fields { next } else { none }
}

// The same for several stages, in order.
pub spec fn Settings.after(self, stages: [Stage]) -> Settings<Value>? {
  last = stages.last() else return self
  before = try @after(stages[..stages.size - 1])
  before.after_stage(last)
}

pub spec fn share_no_component(stages: [Stage]) -> Bool {
  every later in 0..stages.size {
    every at in 0..later {
      every component in stages[at].components { not stages[later].components.has(component) }
    }
  }
}

// Whether each of these components needs a restart, and isn't spared.
pub spec fn Settings.may_schedule(self, components: [Text], spared: [Text]) -> Bool {
  every component in components { @waits_for(component) and not spared.has(component) }
}

// Whether no component of these stages needs a restart.
pub spec fn Settings.is_done_with(self, stages: [Stage]) -> Bool {
  every stage in stages {
    every component in stage.components { not @waits_for(component) }
  }
}

// Whether that's true of the stages so far, at each point as they're followed.
pub spec fn Settings.needs_no_second_restart(self, stages: [Stage]) -> Bool {
  every count in 0..=stages.size {
    @after(stages[..count]) is some(reached) and reached.is_done_with(stages[..count])
  }
}
