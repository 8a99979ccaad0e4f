// Laws about several calls. This file is only here for its proofs, and can't be imported.
import ./reconfig { Settings }

pub type Step = request(Map<Text, Int>) | restart(List<Text>) | restart_all

// Whatever happens in between, a full restart yields exactly the last accepted request.
pub fn restart_after(take settings: Settings<Int>, steps: [Step]) -> Bool {
  claim result

  var current = settings
  var last_accepted = copy current.requested
  for step in steps {
    // Only an accepted request changes what a restart will run.
    invariant identical(current.requested, last_accepted)

    match step {
      :request(values) => {
        _ = current.request(values) catch _ { continue }
        last_accepted = values
      }
      :restart(components) => _ = current.restart(components)
      :restart_all => _ = current.restart_all()
    }
  }

  current.restart_all().running == last_accepted
}

// Restarting just the components that are listed is enough to run the whole request.
pub fn restart_listed(edit settings: Settings<Int>) {
  claim settings.pending.is_empty() and settings.running == old settings.requested

  _ = settings.restart(settings.restarts())
}
