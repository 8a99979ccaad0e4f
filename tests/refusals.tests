// Examples of refusals, as a program that imports the package sees them.

import reconfig { Invalid, Problem, Schema, Settings }
import ./helpers { at_most, named }

const names: List<Text> = ["timeout", "workers", "pool", "connections", "port"]

fn is_port(values: [F64]) -> Bool { 1.0 <= values[0] <= 65_535.0 }

fn nan() -> F64 { 0.0 / 0.0 }

fn floats(values: [Int]) -> Map<Text, F64> { named(names, values.map(value => F64(value))) }

fn server_schema() -> Schema<F64> {
  var schema = Schema<F64>.new()
  schema.add_immediate("timeout")
  schema.add_immediate("workers")
  schema.add_fixed("pool", ["pooler"])
  schema.add_fixed("connections", ["db"])
  schema.add_fixed("port", ["listener"])
  schema.add_constraint("port range", ["port"], is_port)
  schema.add_constraint("pool fits", ["pool", "connections"], at_most)
  schema.add_constraint("workers fit", ["workers", "pool"], at_most)
  schema
}

fn server() -> Settings<F64> { Settings.new(server_schema(), floats([30, 50, 90, 100, 80])) }

// Checking the values, starting from them and requesting them all have to give this list.
fn expect_problems(values: Map<Text, F64>, expected: List<Problem>) {
  expect server_schema().validate(values) fails Invalid { problems } and problems == expected
  expect Settings.new(server_schema(), values) fails Invalid { problems } and problems == expected
  var settings = server()
  expect settings.request(values) fails Invalid { problems } and problems == expected
  expect settings == server()
}

test "a refusal is shown as its problems, joined by semicolons" {
  expect "{Invalid { problems: [:missing("a")] }}" == "the setting a is missing"
  expect "{Invalid { problems: [:unknown("b"), :missing("a"), :breaks("c")] }}"
    == "there is no setting called b; the setting a is missing; the settings break a constraint: c"
}

test "an empty request is missing every field, and breaks no constraint" {
  expect_problems(Map(), [
    :missing("timeout"),
    :missing("workers"),
    :missing("pool"),
    :missing("connections"),
    :missing("port"),
  ])
}

test "unknown fields and NaNs are listed together, in the order that they were given" {
  values: Map<Text, F64> = Map.of_pairs([
    ("port", nan()),
    ("z", 1.0),
    ("workers", nan()),
    ("a", nan()),
    ("timeout", 30.0),
    ("pool", 90.0),
    ("connections", 100.0),
  ])
  expect_problems(values, [
    :not_comparable("port"),
    :unknown("z"),
    :not_comparable("workers"),
    :unknown("a"),
  ])
}

test "a program can show why its request was refused" {
  var settings = server()
  expect settings.request(floats([30, 50, 90, 100, 0])) fails Invalid(refusal)
    and "{refusal}" == "the settings break a constraint: port range"

  var misspelled = floats([30, 50, 90, 100])
  misspelled["prot"] = 80.0
  expect settings.request(misspelled) fails Invalid(refusal)
    and "{refusal}" == "there is no setting called prot; the setting port is missing"
}

test "every broken constraint is listed, in declared order" {
  expect_problems(floats([10, 500, 400, 300, 80_800]), [
    :breaks("port range"),
    :breaks("pool fits"),
    :breaks("workers fit"),
  ])
}

test "unknown fields come before missing ones, and broken constraints come last" {
  values: Map<Text, F64> = Map.of_pairs([
    ("prot", 8080.0),
    ("timeout", 10.0),
    ("pool", 400.0),
    ("connections", 300.0),
    ("wrokers", 60.0),
  ])
  expect_problems(values, [
    :unknown("prot"),
    :unknown("wrokers"),
    :missing("workers"),
    :missing("port"),
    :breaks("pool fits"),
  ])
}

test "a constraint that reads a NaN isn't listed, and the others still are" {
  values: Map<Text, F64> = Map.of_pairs([
    ("workers", nan()),
    ("extra", nan()),
    ("pool", 90.0),
    ("connections", 100.0),
    ("port", 0.0),
  ])
  expect_problems(values, [
    :not_comparable("workers"),
    :unknown("extra"),
    :missing("timeout"),
    :breaks("port range"),
  ])
}

test "a refusal leaves what's pending, and its schedule, as they were" {
  var settings = server()
  plan = settings.request(floats([30, 200, 250, 300, 80]))
  expect settings.request(floats([10, 500, 400, 300, 80_800])) fails Invalid { problems: [_, _, _] }

  expect settings.running["timeout"] == 30.0 and settings.pending == plan.pending
  expect settings.pending.keys() == ["workers", "pool", "connections"]
  expect settings.schedule().stages.map(stage => "{stage}")
    == ["restart db to apply: connections", "restart pooler to apply: workers, pool"]
}

test "two constraints that share a name get an entry each" {
  var schema = server_schema()
  schema.add_constraint("port range", ["timeout"], is_port)
  expect schema.validate(floats([0, 50, 90, 100, 0])) fails Invalid {
    problems: [:breaks("port range"), :breaks("port range")],
  }
}
