// Repeating the last request, or restarting components that no pending field needs, may apply
// changes that were undecided, and applies no others.

import random
import reconfig { Plan, Schema, Settings }
import ./helpers { at_most, named, numbered }

fn average_10(values: [Int]) -> Bool { values.sum() == 10 * values.size }

type Repeat = request | restart

// Makes a call that asks for nothing new, and checks what it changes.
fn repeated(edit settings: Settings<Int>, schema: Schema<Int>, repeat: Repeat) -> Plan<Int> {
  before = copy settings
  plan = match repeat {
    :request => settings.request(before.requested)
    :restart => settings.restart(["nobody"])
  }

  expect plan.changed
    == plan.running.keys().filter(name => plan.running[name] != before.running[name])
  expect plan.changed.all(name => before.pending[name].reason is :undecided(_))
  expect schema.validate(plan.running) succeeds
  plan
}

// Every weight runs at 10 and `cap` at 15, and these weights are requested with a cap of 100.
fn reweighted(weights: [Int]) -> (Schema<Int>, Settings<Int>) {
  names = numbered("w", 1, weights.size)
  var schema = Schema<Int>.new()
  for name in names { schema.add_immediate(name) }
  schema.add_fixed("cap", ["db"])
  schema.add_constraint("total", names, average_10)
  for name in names { schema.add_constraint("capped", [name, "cap"], at_most) }

  var running = Map.of(names, name => (name, 10)), requested = named(names, weights)
  running["cap"] = 15
  requested["cap"] = 100

  var settings = Settings.new(schema, running)
  _ = settings.request(requested)
  (schema, settings)
}

test "a call that asks for nothing new may apply changes that were undecided" {
  (schema, start) = reweighted([19, 2, 2, 16, 13, 9, 12, 12, 5, 22, 9, 12, 4, 3, 6, 14])
  var settings = start
  plan = repeated(edit settings, schema, each(Repeat.all))
  expect plan.changed == ["w2", "w5", "w6", "w7", "w8", "w12"]
}

test "it applies no others, whatever the weights" {
  set_time_limit(120s)
  var rng = random.new(each(0..20)), weights = List.filled(16, 10)
  for _ in 0..24 {
    amount = rng.below(6)
    weights[rng.below(16)] += amount
    weights[rng.below(16)] -= amount
  }

  (schema, start) = reweighted(weights)
  var settings = start
  for repeat in Repeat.all { _ = repeated(edit settings, schema, repeat) }
}

test "with nothing undecided, it changes nothing" {
  var schema = Schema<Int>.new()
  schema.add_immediate("timeout")
  schema.add_immediate("workers")
  schema.add_fixed("connections", ["db"])
  schema.add_constraint("room", ["workers", "connections"], at_most)
  names: List<Text> = ["timeout", "workers", "connections"]
  var settings = Settings.new(schema, named(names, [30, 4, 8]))
  expect settings.request(named(names, [10, 16, 32])).changed == ["timeout"]

  for repeat in Repeat.all {
    plan = repeated(edit settings, schema, repeat)
    expect plan.changed.is_empty() and plan.pending["workers"].reason == :clashes(["room"])
    expect plan.pending["connections"].reason == :needs_restart(["db"])
  }
}
