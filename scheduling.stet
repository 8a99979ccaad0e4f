// Puts the restarts in stages, by rehearsing them on a copy of the settings.

part of reconfig

// An order of restarts. It holds names and never a value, which could be a secret.
pub data Schedule {
  stages: List<Stage>,
  // The fields that are still pending after the last stage, in the order that they were declared.
  waiting: List<Text>,
}

pub data Stage {
  // The components to restart together, in the order of `Settings.restarts`.
  components: List<Text>,
  // Every field that then takes effect, in the order that they were declared.
  fields: List<Text>,
  // Whether it has too many units to try every split, so that a smaller stage might have done.
  is_marked: Bool = false,
}

Stage is Shown {
  fn text(self) -> Text {
    mark = if @is_marked { " (too many to try every split)" } else { "" }
    "restart {@components.join(", ")} to apply: {@fields.join(", ")}{mark}"
  }
}

// Returns an order in which to restart the components, each once, and as few at a time as will do.
// It leaves out those that are spared, and any that would need another restart because of them.
pub fn Settings.schedule(self, spared: [Text] = []) -> Schedule {
  // The schedule comes true.
  claim @after(result.stages) is some(end) and end.pending.keys() == result.waiting

  var rehearsal = copy self, stages = List<Stage>()
  while rehearsal.first_ready(spared) is some((components, is_marked)) {
    invariant @after(stages) is some(reached) and identical(reached, rehearsal)

    plan = rehearsal.restart(components)
    stages.push(Stage { components, fields: plan.changed, is_marked })
  }

  Schedule { stages, waiting: rehearsal.pending.keys() }
}

// Returns the smallest ready set of components that's considered, and whether it's marked.
fn Settings.first_ready(self, spared: [Text]) -> (List<Text>, Bool)? {
  listed = @restarts()
  groups = units.groups(@pending.keys().map(name => @schema.fields[name]), Set.of(listed), spared)
  for size in 1..=listed.size {
    for candidate in units.considered(groups, size) {
      components = candidate.components.map(at => listed[at])
      if @is_ready(components) { return (components, candidate.is_marked) }
    }
  }

  none
}

// Whether restarting just these components would apply every pending change that needs any of them.
fn Settings.is_ready(self, components: [Text]) -> Bool {
  mixture = @mixture(@requested, components)
  @pending.all((name, change) => {
    not @schema.fields[name].needs_any(components) or mixture.values[name] == change.value
  })
}

// The claims are written in terms of these definitions, which nothing else calls.

// The settings after a stage has restarted, or none if that doesn't change exactly its fields.
fn Settings.after_stage(self, stage: Stage) -> Settings<Value>? {
  var next = copy self
  if next.restart(stage.components).changed == stage.fields { next } else { none }
}

// The same for several stages, in order.
pub spec fn Settings.after(self, stages: [Stage]) -> Settings<Value>? {
  last = stages.last() else return self
  before = try @after(stages[..stages.size - 1])
  before.after_stage(last)
}
