import ./tests/helpers { are_all_equal, fit_in_first, is_ascending, named, numbered }

const at_start: Map<Text, Int> = Map.of_pairs([
  ("log_level", 1),
  ("port", 80),
  ("certificate", 1),
  ("pool", 10),
  ("min_workers", 2),
  ("max_workers", 8),
])

fn server_schema() -> Schema<Int> {
  var schema = Schema<Int>.new()
  schema.add_immediate("log_level")
  schema.add_fixed("port", ["http"])
  schema.add_fixed("certificate", ["http", "admin"])
  schema.add_fixed("pool", ["database"])
  schema.add_immediate("min_workers")
  schema.add_immediate("max_workers")
  schema.add_constraint("min <= max", ["min_workers", "max_workers"], is_ascending)
  schema.add_constraint("max <= pool", ["max_workers", "pool"], is_ascending)
  schema
}

fn server() -> Settings<Int> { Settings.new(server_schema(), at_start) }

// The starting values, with some of them replaced.
fn edited(edits: [(Str, Int)]) -> Map<Text, Int> {
  var values = copy at_start
  for (name, value) in edits { values[name] = value }
  values
}

test "a server can't start with invalid settings" {
  expect Settings.new(server_schema(), edited([("pool", 1)])) fails Invalid {
    problems: [:breaks("max <= pool")],
  }
}

test "an immediate change takes effect, and a fixed one waits" {
  var settings = server()
  plan = settings.request(edited([("log_level", 3), ("port", 443)]))
  expect plan.running == edited([("log_level", 3)]) and plan.changed == ["log_level"]
  expect plan.pending.keys() == ["port"] and plan.restarts == ["http"]
  expect plan.pending["port"] == Pending { value: 443, reason: :needs_restart(["http"]) }
  expect settings.running == plan.running and settings.pending == plan.pending
}

test "an immediate change that would clash with a waiting one says which constraint holds it" {
  var settings = server()
  plan = settings.request(edited([("pool", 50), ("min_workers", 20), ("max_workers", 40)]))
  expect plan.running == at_start and plan.changed.is_empty() and plan.restarts == ["database"]
  expect plan.pending["max_workers"] == Pending { value: 40, reason: :clashes(["max <= pool"]) }
  expect plan.pending["min_workers"] == Pending { value: 20, reason: :clashes(["min <= max"]) }
}

test "a change that's held back keeps its running value, and not the one from the start" {
  var settings = server()
  _ = settings.request(edited([("max_workers", 9)]))
  expect settings.request(edited([("pool", 50), ("max_workers", 40)])).running["max_workers"] == 9
}

test "each component is named once" {
  var settings = server()
  plan = settings.request(edited([("pool", 50), ("certificate", 2), ("port", 443)]))
  expect plan.restarts == ["http", "admin", "database"] and settings.restarts() == plan.restarts
}

test "an invalid request changes nothing, even if its immediate part is valid" {
  var settings = server()
  _ = settings.request(edited([("port", 443)]))
  before = copy settings
  expect settings.request(edited([("log_level", 3), ("pool", 1)])) fails Invalid {
    problems: [:breaks("max <= pool")],
  }

  expect settings.request(edited([("log_level", 3), ("prot", 1)])) fails Invalid {
    problems: [:unknown("prot")],
  }

  expect settings.request(Map()) fails Invalid { problems }
    and problems == at_start.keys().map(name => Problem.missing(name))
  expect settings == before
  expect settings.restart_all().running == edited([("port", 443)])
}

test "requesting a field's running value cancels its pending change, and no other" {
  var settings = server()
  _ = settings.request(edited([("port", 443), ("pool", 50), ("max_workers", 40)]))
  plan = settings.request(edited([("pool", 50)]))
  expect plan.pending.keys() == ["pool"] and plan.restarts == ["database"]
  expect settings.request(at_start).restarts.is_empty() and settings.pending.is_empty()
}

test "a later request releases a change that no longer clashes" {
  var settings = server()
  _ = settings.request(edited([("pool", 50), ("min_workers", 9), ("max_workers", 40)]))
  plan = settings.request(edited([("min_workers", 9), ("max_workers", 10)]))
  expect plan.changed == ["min_workers", "max_workers"] and plan.pending.is_empty()
}

test "a full restart runs the last accepted request" {
  var settings = server()
  _ = settings.request(edited([("port", 443)]))
  last = edited([("log_level", 3), ("pool", 50), ("max_workers", 40)])
  _ = settings.request(last)
  plan = settings.restart_all()
  expect plan.running == last and settings.running == last
  expect plan.changed == ["pool", "max_workers"]
  expect plan.pending.is_empty() and plan.restarts.is_empty()
}

test "a change that the search gave up on says so" {
  var schema = server_schema()
  schema.add_constraint("max <= 2 * min", ["max_workers", "min_workers"], is_at_most_double)
  schema.add_constraint("ascending", ["log_level", "certificate", "min_workers"], is_ascending)
  start = edited([("min_workers", 2), ("max_workers", 4)])
  wanted = edited([("min_workers", 5), ("max_workers", 9), ("log_level", 2), ("certificate", 2)])

  var hasty = Settings.new(schema, start, search_limit: 1), patient = Settings.new(schema, start)
  expect hasty.request(wanted).pending["min_workers"].reason == :undecided(["min <= max"])
  expect patient.request(wanted).changed == ["min_workers", "max_workers"]
}

fn is_at_most_double(values: [Int]) -> Bool { values[0] <= 2 * values[1] }

test "changes that only fit together don't wait for a clash that they have no part in" {
  // README.md suggests a lower limit for speed, and the default is 1,024.
  (count, limit) = each((2, 1), (20, 16), (1025, default_search_limit))
  replicas = numbered("replica ", 1, count)
  var schema = server_schema(), running = copy at_start
  var wanted = edited([("pool", 50), ("max_workers", 40)])
  for name in replicas {
    schema.add_immediate(name)
    running[name] = 1
    wanted[name] = 2
  }

  for at in 1..count {
    schema.add_constraint("in step", replicas[at - 1..=at], are_all_equal)
  }

  var settings = Settings.new(schema, running, limit)
  plan = settings.request(wanted)
  expect plan.changed == replicas and plan.pending.keys() == ["pool", "max_workers"]
}

// A test may only take so many steps. This needs a small part of them, unless every tier that's
// still undecided is searched in full again each time that one is ruled out.
test "a chain of held changes that share a budget is decided in good time" {
  tiers = numbered("tier ", 1, 200)
  var schema = Schema<Int>.new()
  for name in tiers { schema.add_immediate(name) }
  for name in ["top", "memory"] { schema.add_fixed(name, ["cache"]) }
  schema.add_constraint("budget", ["memory"] + tiers, fit_in_first)
  for at, name in tiers {
    schema.add_constraint(
      "{name} fits the next",
      [name, tiers.get(at + 1) else "top"],
      is_ascending,
    )
  }

  var running = Map.of(tiers + ["top"], name => (name, 1))
  var wanted = Map.of(tiers + ["top"], name => (name, 2))
  running["memory"] = tiers.size + 1
  wanted["memory"] = 2 * tiers.size

  var settings = Settings.new(schema, running)
  plan = settings.request(wanted)
  expect plan.running == running and tiers.all(name => plan.pending[name].reason is :clashes(_))
}

fn fit_in_eleven(values: [Int]) -> Bool { values.sum() <= 11 }
fn reach_first(values: [Int]) -> Bool { values[0] <= values[1..].sum() }

test "the field that was declared first wins, however a constraint lists them" {
  var schema = Schema<Int>.new()
  for name in ["a", "b", "c"] { schema.add_immediate(name) }
  schema.add_fixed("floor", ["server"])
  listed = each("abc", "acb", "bac", "bca", "cab", "cba").chars.map(letter => "{letter}")
  schema.add_constraint("budget", listed, fit_in_eleven)
  schema.add_constraint("floor", ["floor", "b", "c"], reach_first)

  // a needs b or c to shrink, and the floor only lets one of them.
  running: Map<Text, Int> = Map.of_pairs([("a", 1), ("b", 5), ("c", 5), ("floor", 6)])
  var settings = Settings.new(schema, running)
  plan = settings.request(Map.of_pairs([("a", 5), ("b", 1), ("c", 1), ("floor", 2)]))
  expect plan.changed == ["a", "b"] and plan.pending["c"].reason == :clashes(["floor"])
}

test "restarting one component applies its changes and those that it held back" {
  var settings = server()
  _ = settings.request(edited([("port", 443), ("pool", 50), ("max_workers", 40)]))
  plan = settings.restart(["database"])
  expect plan.running == edited([("pool", 50), ("max_workers", 40)])
  expect plan.changed == ["pool", "max_workers"] and plan.restarts == ["http"]
}

test "a field that several components share waits until they restart together" {
  var settings = server()
  _ = settings.request(edited([("port", 443), ("certificate", 2)]))
  expect settings.restart(["http"]).changed == ["port"]
  expect settings.restart(["admin"]).changed.is_empty()
  expect settings.pending["certificate"].reason == :needs_restart(["http", "admin"])
  expect settings.restart(["admin", "http"]).changed == ["certificate"]
}

test "a restart doesn't apply a change that clashes with another component's" {
  var schema = server_schema()
  schema.add_constraint("pool <= port", ["pool", "port"], is_ascending)
  var settings = Settings.new(schema, at_start)
  wanted = edited([("pool", 100), ("port", 443)])
  _ = settings.request(wanted)

  plan = settings.restart(["database"])
  expect plan.running == at_start and plan.pending["pool"].reason == :clashes(["pool <= port"])
  expect plan.restarts == ["http", "database"]
  expect settings.restart(plan.restarts).running == wanted
}

test "restarting a component that has no fixed fields changes nothing, if nothing is undecided" {
  var settings = server()
  _ = settings.request(edited([("port", 443)]))
  before = copy settings
  expect settings.restart(["metrics"]).changed.is_empty() and settings == before
}

test "floats can be settings, and 0.0 is the same value as -0.0" {
  var schema = Schema<F64>.new()
  schema.add_fixed("sample_rate", ["tracer"])
  running: Map<Text, F64> = Map.of_pairs([("sample_rate", 0.0)])
  var settings = Settings.new(schema, running)
  expect settings.request(Map.of_pairs([("sample_rate", 0.5)])).restarts == ["tracer"]
  expect settings.request(Map.of_pairs([("sample_rate", -0.0)])).pending.is_empty()
}

fn have_one_sign(values: [F64]) -> Bool { (1.0 / values[0] < 0.0) == (values[1] < 0.0) }

test "a test that tells 0.0 from -0.0 can leave a change waiting with no restart listed" {
  names: List<Text> = ["offset", "gain"]
  var schema = Schema<F64>.new()
  schema.add_fixed("offset", ["mixer"])
  schema.add_immediate("gain")
  schema.add_constraint("one sign", names, have_one_sign)

  var settings = Settings.new(schema, named(names, [0.0, 1.0]))
  plan = settings.request(named(names, [-0.0, -1.0]))
  expect plan.pending.keys() == ["gain"] and plan.restarts.is_empty()
  expect settings.restart_all().changed == ["gain"]
}
