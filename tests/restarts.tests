// Examples of restarts that come too early, name odd components or are rolled back.

import reconfig { Schedule, Schema, Settings }
import ./helpers { at_most, named }

const names: List<Text> = ["pool", "connections", "workers"]
const small: Map<Text, Int> = named(names, [90, 100, 50])
const large: Map<Text, Int> = named(names, [250, 300, 200])

// The small sizes are running, and all of the large ones are pending.
fn growing() -> Settings<Int> {
  var schema = Schema<Int>.new()
  schema.add_fixed("pool", ["pooler"])
  schema.add_fixed("connections", ["db"])
  schema.add_immediate("workers")
  schema.add_constraint("pool fits", ["pool", "connections"], at_most)
  schema.add_constraint("workers fit", ["workers", "pool"], at_most)

  var settings = Settings.new(schema, small)
  expect settings.request(large).pending.keys() == names
  settings
}

fn shown(schedule: Schedule) -> List<Text> { schedule.stages.map(stage => "{stage}") }

test "a restart that's too early changes only a reason, and the next request changes that back" {
  var settings = growing()
  early = settings.restart(["pooler"])
  expect early.changed.is_empty() and early.running == small and early.restarts == ["pooler", "db"]
  expect "{early.pending["pool"].reason}" == "it would break: pool fits"

  again = settings.request(large)
  expect again.changed.is_empty() and again.running == small and again.restarts == ["pooler", "db"]
  expect "{again.pending["pool"].reason}" == "it needs a restart of: pooler"
}

test "a component that restarted too early is scheduled again" {
  var settings = growing()
  _ = settings.restart(["pooler"])
  schedule = settings.schedule()
  expect shown(schedule)
    == ["restart db to apply: connections", "restart pooler to apply: pool, workers"]
  expect schedule.waiting.is_empty()
  expect settings.schedule(spared: ["db", "pooler"])
    == Schedule { stages: [], waiting: ["pool", "connections", "workers"] }
}

test "rolling back after a restart takes another restart" {
  var settings = growing()
  _ = settings.restart(["db"])
  plan = settings.request(small)
  expect plan.changed.is_empty() and plan.running == named(names, [90, 300, 50])
  expect plan.pending.keys() == ["connections"] and plan.pending["connections"].value == 100
  expect shown(settings.schedule()) == ["restart db to apply: connections"]
}

test "a restart may list no component, one that has no field, or one twice" {
  var settings = growing()
  expect settings.restart([]).changed.is_empty() and settings == growing()

  plan = settings.restart(["db", "mail", "db"])
  expect plan.changed == ["connections"] and plan.running == named(names, [90, 300, 50])
  expect plan.restarts == ["pooler"]
}
