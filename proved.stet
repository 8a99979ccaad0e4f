// Laws that no single function can claim, since they're about several calls or about one type of
// value. This file is only here for its proofs, and can't be imported.
import ./mixtures { combinations }
import ./reconfig { Invalid, Plan, Schema, SearchLimit, Settings, Stage }

pub type Step = request(Map<Text, Int>) | restart(List<Text>) | restart_all

// Whatever happens in between, a full restart yields exactly the last accepted request.
pub fn restart_after(take settings: Settings<Int>, steps: [Step]) -> Bool {
  claim result

  var current = settings
  var last_accepted = copy current.requested
  for step in steps {
    // Only an accepted request changes what a restart will run.
    invariant identical(current.requested, last_accepted)

    match step {
      :request(values) => {
        _ = current.request(values) catch _ { continue }
        last_accepted = values
      }
      :restart(components) => _ = current.restart(components)
      :restart_all => _ = current.restart_all()
    }
  }

  current.restart_all().running == last_accepted
}

// Whatever has happened so far, repeating the last accepted request, or restarting only components
// that no pending field needs, applies only changes that were undecided.
pub fn ask_for_nothing_new(
  schema: Schema<Int>,
  running: Map<Text, Int>,
  limit: SearchLimit,
  steps: [Step],
  last: Step,
) -> Bool {
  claim result

  var current = Settings.new(schema, running, limit) catch _ { return true }
  var restarted = List<Text>()
  for step in steps {
    invariant current.holds_back_only_clashes(restarted)

    match step {
      :request(values) => {
        _ = current.request(values) catch _ { continue }
        restarted = []
      }
      :restart(components) => {
        _ = current.restart(components)
        restarted = components
      }
      :restart_all => _ = current.restart_all()
    }
  }

  before = copy current
  plan = match last {
    :request(values) if values == before.requested => current.request(values) catch _ {
      return true
    }
    :restart(components) if not before.restarts().any(needed => components.has(needed)) =>
      current.restart(components)
    else => return true
  }

  // The call before this one could have gone as far.
  prove before.is_step(before.running, current.running, restarted)
  plan.changed.all(name => before.pending.get(name)?.reason is some(:undecided(_)))
}

// Restarting just the components that are listed is enough to run the whole request.
pub fn restart_listed(edit settings: Settings<Int>) {
  claim settings.pending.is_empty() and settings.running == old settings.requested

  spec before = settings
  listed = settings.restarts()
  _ = settings.restart(listed)

  // A restart makes nothing new wait.
  prove every name, _ in settings.pending { before.pending.has(name) }

  // So whatever still waited would have had all of its components restarted.
  prove every component: Text {
    if settings.waits_for(component) { listed.has(component) }
  }
}

// Restarting a schedule's stages in order changes exactly their fields, and leaves what it says.
pub fn follow_schedule(edit settings: Settings<Int>, spared: [Text]) -> Bool {
  claim result

  // With nothing spared, that runs the whole request.
  claim if spared.is_empty() {
    settings.pending.is_empty() and settings.running == old settings.requested
  }

  schedule = settings.schedule(spared)
  for at, stage in schedule.stages {
    invariant (old settings).after(schedule.stages[..at]) is some(reached)
      and identical(reached, settings)

    proof first_stages_come_true(old settings, schedule.stages, at + 1)
    if settings.restart(stage.components).changed != stage.fields { return false }
  }

  settings.pending.keys() == schedule.waiting
}

proof fn first_stages_come_true(settings: Settings<Int>, stages: [Stage], count: Int) {
  require settings.after(stages) is not none and 0 <= count <= stages.size
  claim settings.after(stages[..count]) is not none
  decreases stages.size - count

  if count < stages.size { first_stages_come_true(settings, stages, count + 1) }
}

// The default limit settles 11 linked changes, or 1,024 if no constraint reads more than two of
// them, however many others the request has.
pub fn request_by_default(
  schema: Schema<Int>,
  running: Map<Text, Int>,
  requested: Map<Text, Int>,
) -> Plan<Int> {
  claim succeeds == (schema.accepts(running) and schema.accepts(requested))
  claim if succeeds {
    every group: List<Text> {
      if schema.separates(group, schema.changes_between(running, requested, []))
          and (group.size <= 11 or (group.size <= 1024 and schema.links_only_pairs(group))) {
        every name, change in result.pending {
          not (group.has(name) and change.reason is :undecided(_))
        }
      }
    }
  }

  // The first of 11 changes is tried with each combination of the other 10.
  prove combinations(10) == 1024

  var settings = Settings.new(schema, running)
  settings.request(requested)
}

// A refusal's list is right for floats too, which unlike Ints can be NaN.
pub fn validate_floats(schema: Schema<F64>, values: Map<Text, F64>) {
  claim succeeds == schema.accepts(values)
  claim if fails Invalid { problems } { schema.has_problems(values, problems) }

  // Nobody is sent to mend a constraint if filling in the missing values and the NaNs would do.
  claim if fails Invalid { problems } and problems.any(problem => problem is :breaks(_)) {
    every filled: Map<Text, F64> {
      if every name, value in values {
        value.is_nan() or (filled.has(name) and identical(filled[name], value))
      } {
        not schema.allows(filled)
      }
    }
  }

  schema.validate(values)
}
