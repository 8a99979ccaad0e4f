// A panic can't be caught, so a constraint's test that panics ends the task that made the call. A
// server outlives that by making the call on a copy, in a task of its own, as README.md says.

import reconfig { Plan, Schema, Settings }
import sim
import tasks
import ./helpers { at_most, named }

fn panic_at(values: [Int], fatal: [Int]) -> Bool {
  if values == fatal { panic("the constraint can't handle these values") }
  true
}

const names: List<Text> = ["log_level", "port", "workers", "pool"]

// Every field starts at 1. One constraint panics at the `fatal` values, and allows all others.
fn server(take fatal: List<Int>) -> Settings<Int> {
  var schema = Schema<Int>.new()
  schema.add_immediate("log_level")
  schema.add_fixed("port", ["http"])
  schema.add_immediate("workers")
  schema.add_fixed("pool", ["database"])
  schema.add_constraint("fragile", ["log_level", "port", "workers", "pool"], panic_at(_, fatal))

  // This lists the log level only so that it takes a search to apply it.
  schema.add_constraint("workers <= pool", ["workers", "pool", "log_level"], at_most)
  Settings.new(schema, named(names, [1, 1, 1, 1]))
}

type Call = request(List<Int>) | restart(Text)

// Returns none if the call panicked.
fn try_call(edit settings: Settings<Int>, call: Call) -> Plan<Int>? {
  (next, plan) = tasks.isolated(() => {
    var draft = copy settings
    plan = match call {
      :request(values) => draft.request(named(names, values))
      :restart(component) => draft.restart([component])
    }

    (draft, plan)
  }) catch tasks.StopReport(_) {
    return none
  }

  settings = next
  plan
}

test "a request in which a constraint panics isn't accepted, and the next one works" {
  sim.allow_panics(1)

  // These are met as the request is validated, as all of its immediate changes are tried together,
  // and partway through the search.
  var settings = server(each([3, 3, 3, 3], [3, 1, 3, 1], [3, 1, 1, 1]))
  expect try_call(edit settings, :request([2, 2, 1, 1])) is not none
  before = copy settings

  expect try_call(edit settings, :request([3, 3, 3, 3])) is none
  expect settings == before and settings.requested == named(names, [2, 2, 1, 1])

  expect try_call(edit settings, :request([4, 2, 4, 4]))?.running == named(names, [4, 1, 1, 1])
  expect settings.restart_all().running == named(names, [4, 2, 4, 4])
}

test "a constraint is tested even if the request has another problem, so it can panic there" {
  sim.allow_panics(1)
  settings = server([3, 3, 3, 3])
  var values = named(names, [3, 3, 3, 3])
  values["prot"] = 3
  expect tasks.isolated(() => {
    var draft = copy settings
    draft.request(values)
  }) fails tasks.StopReport { .. }
}

test "a restart in which a constraint panics loses nothing, and a full restart still works" {
  sim.allow_panics(1)
  var settings = server(each([2, 2, 2, 1], [2, 2, 1, 1]))
  _ = settings.request(named(names, [2, 2, 2, 2]))
  before = copy settings

  expect try_call(edit settings, :restart("http")) is none
  expect settings == before and settings.restarts() == ["http", "database"]
  expect settings.restart_all().running == named(names, [2, 2, 2, 2])
}

test "a schedule in which a constraint panics changes nothing" {
  sim.allow_panics(1)
  var settings = server(each([2, 2, 2, 1], [2, 2, 1, 1]))
  _ = settings.request(named(names, [2, 2, 2, 2]))
  before = copy settings

  expect tasks.isolated(() => settings.schedule()) fails tasks.StopReport { .. }
  expect settings == before and settings.restart_all().running == named(names, [2, 2, 2, 2])
}

test "a server doesn't start if a constraint panics at its first values" {
  sim.allow_panics(1)
  expect tasks.isolated(() => server([1, 1, 1, 1])) fails tasks.StopReport { .. }
}
