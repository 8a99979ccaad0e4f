// A constraint relies on each earlier one that reads only fields that it reads too.

import reconfig { Invalid, Schema, Settings }
import ./helpers { at_most, declare, named }

fn is_less(values: [Int]) -> Bool { values[0] < values[1] }
fn is_five_more(values: [Int]) -> Bool { values[0] - values[1] >= 5 }

// This divides by zero if high equals low.
fn is_gentle(values: [Int]) -> Bool { values is [ramp, high, low] and ramp / (high - low) <= 10 }

const names: List<Text> = ["low", "high", "ramp", "pool"]

// `low` is immediate, unless it's given components.
fn ramp_schema(low_components: [Text] = []) -> Schema<Int> {
  var schema = Schema<Int>.new()
  declare(edit schema, "low", low_components)

  schema.add_fixed("high", ["cache"])
  schema.add_immediate("ramp")
  schema.add_constraint("order", ["low", "high"], is_less)
  schema.add_constraint("slope", ["ramp", "high", "low"], is_gentle)
  schema
}

test "a test isn't run on a mixture that breaks a constraint that it relies on" {
  var settings = Settings.new(ramp_schema(), named(names, [10, 20, 50]))
  plan = settings.request(named(names, [20, 40, 100]))
  expect plan.changed == ["ramp"] and plan.pending["low"].reason == :clashes(["order"])
  expect plan.pending["high"].reason == :needs_restart(["cache"])
  expect settings.restart(["cache"]).changed == ["low", "high"] and settings.pending.is_empty()
}

test "a reason still names the broken constraints that rely on no broken one" {
  var schema = ramp_schema()
  schema.add_fixed("pool", ["cache"])
  schema.add_constraint("room", ["low", "pool"], at_most)
  var settings = Settings.new(schema, named(names, [10, 20, 50, 15]))
  plan = settings.request(named(names, [20, 40, 100, 30]))
  expect plan.changed == ["ramp"] and plan.pending["low"].reason == :clashes(["order", "room"])
}

test "a restart doesn't run a test on such a mixture either" {
  var settings = Settings.new(ramp_schema(["reader"]), named(names, [10, 20, 50]))
  expect settings.request(named(names, [20, 40, 100])).changed == ["ramp"]
  plan = settings.restart(["reader"])
  expect plan.changed.is_empty() and plan.pending["low"].reason == :clashes(["order"])
  expect settings.restart(["cache"]).changed == ["high"]
  expect settings.restart(["reader"]).changed == ["low"]
}

test "a refusal names the constraint that's relied on" {
  expect Settings.new(ramp_schema(), named(names, [20, 20, 50])) fails Invalid {
    problems: [:breaks("order")],
  }

  var settings = Settings.new(ramp_schema(), named(names, [10, 20, 50]))
  expect settings.request(named(names, [20, 20, 50])) fails Invalid { problems: [:breaks("order")] }
}

test "a refusal goes on past a constraint that relies on a broken one" {
  var schema = ramp_schema()
  schema.add_fixed("pool", ["cache"])
  schema.add_constraint("room", ["low", "pool"], at_most)
  expect schema.validate(named(names, [20, 20, 50, 15])) fails Invalid {
    problems: [:breaks("order"), :breaks("room")],
  }

  expect schema.validate(named(names, [20, 20, 50])) fails Invalid {
    problems: [:missing("pool"), :breaks("order")],
  }
}

fn is_never_met(_values: [Int]) -> Bool { false }

test "every later constraint relies on one that reads no field" {
  var schema = ramp_schema()
  schema.add_constraint("licensed", [], is_never_met)
  for _ in 0..each(0..3) {
    schema.add_constraint("later", each([], ["ramp"]), is_never_met)
  }

  expect schema.validate(named(names, [20, 20, 50])) fails Invalid {
    problems: [:breaks("order"), :breaks("licensed")],
  }
}

test "of two constraints on the same fields, the later relies on the earlier" {
  (declared, low, broken) = each(
    (["order", "gap"], 20, "order"),
    (["order", "gap"], 18, "gap"),
    (["gap", "order"], 20, "gap"),
    (["gap", "order"], 18, "gap"),
  )

  var schema = Schema<Int>.new()
  schema.add_immediate("low")
  schema.add_fixed("high", ["cache"])
  for name in declared {
    if name == "order" {
      schema.add_constraint(name, ["low", "high"], is_less)
    } else {
      schema.add_constraint(name, ["high", "low"], is_five_more)
    }
  }

  var settings = Settings.new(schema, named(names, [10, 20]))
  expect settings.request(named(names, [low, 40])).pending["low"].reason == :clashes([broken])
}
