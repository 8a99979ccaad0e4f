// Examples of schedules. schedule_model.tests checks those of random schemas.

import reconfig { Schedule, Schema, Settings, Stage }
import ./helpers { are_all_equal, declare, is_ascending, named, numbered }

// A field's name and its components. An immediate field has none.
type Field = (Text, List<Text>)

// With `within_ten`, the fields add up to at most 10.
type Relation = ascending | equal | within_ten
type Rule = (Relation, List<Text>)

fn relates(values: [Int], relation: Relation) -> Bool {
  match relation {
    :ascending => is_ascending(values)
    :equal => are_all_equal(values)
    :within_ten => values.sum() <= 10
  }
}

fn reloaded(
  fields: [Field],
  rules: [Rule],
  running: [Int],
  requested: [Int],
  search_limit: Int = reconfig.default_search_limit,
) -> Settings<Int> {
  var schema = Schema<Int>.new()
  for (name, components) in fields { declare(edit schema, name, components) }

  for (relation, related) in rules { schema.add_constraint("rule", related, relates(_, relation)) }
  names = fields.map(field => field.0)
  var settings = Settings.new(schema, named(names, running), search_limit)
  _ = settings.request(named(names, requested))
  settings
}

// Every field goes from 1 to 2.
fn raised(fields: [Field], rules: [Rule]) -> Settings<Int> {
  reloaded(fields, rules, fields.map(_ => 1), fields.map(_ => 2))
}

fn stage(components: [Text], fields: [Text]) -> Stage { Stage { components, fields } }
fn complete(stages: [Stage]) -> Schedule { Schedule { stages, waiting: [] } }

const pooler_fields: List<Field> = [
  ("pool", ["pooler"]),
  ("connections", ["db"]),
  ("workers", []),
  ("port", ["listener"]),
]

fn pooler(requested: [Int] = [250, 300, 200, 8080]) -> Settings<Int> {
  rules: List<Rule> = [(:ascending, ["pool", "connections"]), (:ascending, ["workers", "pool"])]
  reloaded(pooler_fields, rules, [90, 100, 50, 80], requested)
}

test "with nothing pending, the schedule is empty" {
  expect pooler([90, 100, 50, 80]).schedule() == complete([])
}

test "the database restarts before the pooler on the way up, and after it on the way down" {
  var settings = pooler()
  before = copy settings
  schedule = settings.schedule()
  expect schedule == complete([
    stage(["db"], ["connections"]),
    stage(["pooler"], ["pool", "workers"]),
    stage(["listener"], ["port"]),
  ])

  expect settings == before and settings.schedule() == schedule

  for next in schedule.stages {
    expect settings.restart(next.components).changed == next.fields
  }

  expect settings.request(before.running).changed == ["workers"]
  expect settings.schedule() == complete([
    stage(["pooler"], ["pool"]),
    stage(["db"], ["connections"]),
    stage(["listener"], ["port"]),
  ])
}

test "a component isn't ready while only some of its changes would be applied" {
  settings = reloaded(
    [("buffers", ["db"]), ("connections", ["db"]), ("pool", ["pooler"])],
    [(:ascending, ["pool", "connections"])],
    [1, 300, 250],
    [2, 100, 90],
  )

  expect settings.schedule()
    == complete([stage(["pooler"], ["pool"]), stage(["db"], ["buffers", "connections"])])
}

fn proxy(key: Int = 2) -> Settings<Int> {
  fields: List<Field> = [
    ("client_tls", ["proxy"]),
    ("server_tls", ["app"]),
    ("key", ["cache", "store"]),
    ("size", ["store"]),
    ("port", ["listener"]),
  ]

  reloaded(fields, [(:equal, ["client_tls", "server_tls"])], [1, 1, 1, 1, 1], [2, 2, key, 2, 2])
}

test "the fewest components go first, and a tie goes to the one that's listed earliest" {
  expect proxy().schedule() == complete([
    stage(["listener"], ["port"]),
    stage(["proxy", "app"], ["client_tls", "server_tls"]),
    stage(["cache", "store"], ["key", "size"]),
  ])
}

test "a field that isn't pending doesn't tie its components together" {
  expect proxy(key: 1).schedule() == complete([
    stage(["store"], ["size"]),
    stage(["listener"], ["port"]),
    stage(["proxy", "app"], ["client_tls", "server_tls"]),
  ])
}

test "a spared component is in no stage, and nor is one that has to wait for it" {
  db = stage(["db"], ["connections"])
  listener = stage(["listener"], ["port"])
  expect pooler().schedule(spared: ["db"])
    == Schedule { stages: [listener], waiting: ["pool", "connections", "workers"] }
  expect pooler().schedule(spared: ["pooler"])
    == Schedule { stages: [db, listener], waiting: ["pool", "workers"] }
}

test "sparing a component leaves out the rest of its unit" {
  expect proxy().schedule(spared: ["cache"]) == Schedule {
    stages: [stage(["listener"], ["port"]), stage(["proxy", "app"], ["client_tls", "server_tls"])],
    waiting: ["key", "size"],
  }
}

test "sparing a name that needs no restart makes no difference" {
  expect pooler().schedule(spared: ["mail"]) == pooler().schedule()
  expect proxy(key: 1).schedule(spared: ["cache"]) == proxy(key: 1).schedule()
}

test "a component isn't ready if an earlier immediate field would take the room that it needs" {
  work: List<Field> = [("work", [])]
  fixed: List<Field> = [("buffers", ["db"]), ("slots", ["db"]), ("heap", ["app"])]
  rules: List<Rule> = [(:ascending, ["work", "slots"]), (:within_ten, ["work", "buffers", "heap"])]
  expect reloaded(work + fixed, rules, [2, 2, 2, 4], [4, 4, 4, 2]).schedule()
    == complete([stage(["app"], ["heap"]), stage(["db"], ["work", "buffers", "slots"])])
  expect reloaded(fixed + work, rules, [2, 2, 4, 2], [4, 4, 2, 4]).schedule()
    == complete([stage(["db"], ["buffers", "slots"]), stage(["app"], ["heap", "work"])])
}

test "a stage lists the undecided changes that it applies, even if they aren't linked to it" {
  fields: List<Field> = [
    ("port", ["listener"]),
    ("cache", []),
    ("reads", []),
    ("writes", []),
    ("logs", []),
    ("heap", ["app"]),
  ]
  rules: List<Rule> = [
    (:within_ten, ["cache", "heap", "logs"]),
    (:within_ten, ["cache", "heap", "reads"]),
    (:equal, ["reads", "writes"]),
  ]

  settings = reloaded(fields, rules, [1, 3, 3, 3, 3, 4], [2, 2, 4, 4, 5, 2], search_limit: 1)
  expect settings.pending["reads"].reason is :undecided(_)
  expect settings.schedule() == complete([
    stage(["listener"], ["port", "reads", "writes"]),
    stage(["app"], ["logs", "heap"]),
  ])
}

// The field v1 needs the component c1, and so on.
fn numbered_fields(count: Size) -> List<Field> {
  List.filled_by(count, at => ("v{at + 1}", ["c{at + 1}"]))
}

fn numbered_stage(first: Int, last: Int) -> Stage {
  stage(numbered("c", first, last), numbered("v", first, last))
}

// The first `equal` fields have to be equal, and each of the rest is at most v1.
fn star(count: Size, equal: Size) -> Settings<Int> {
  var rules: List<Rule> = [(:equal, numbered("v", 1, equal))]
  for name in numbered("v", equal + 1, count) { rules.push((:ascending, [name, "v1"])) }
  raised(numbered_fields(count), rules)
}

test "three units are found among 10 that are linked, and a pair among 11" {
  (count, equal) = each((10, 3), (11, 2))
  var stages: List<Stage> = [numbered_stage(1, equal)]
  for number in equal + 1..=count { stages.push(numbered_stage(number, number)) }
  expect star(count, equal).schedule() == complete(stages)
}

test "11 linked units that no pair can start are one marked stage" {
  expect star(11, 3).schedule() == complete([Stage { ..numbered_stage(1, 11), is_marked: true }])
}

test "a large group gets no stage if no pair is ready, and the whole needs a spared component" {
  var rules: List<Rule> = [(:equal, numbered("v", 1, 3)), (:ascending, ["v11", "v12"])]
  for name in numbered("v", 4, 11) { rules.push((:ascending, [name, "v1"])) }
  expect raised(numbered_fields(12), rules).schedule(spared: ["c12"])
    == Schedule { stages: [], waiting: numbered("v", 1, 12) }
}

test "the limit is on each group, and not on all of them together" {
  firsts = [1, 4, 7, 10]
  rules: List<Rule> = firsts.map(first => (:equal, numbered("v", first, first + 2)))
  expect raised(numbered_fields(12), rules).schedule()
    == complete(firsts.map(first => numbered_stage(first, first + 2)))
}

test "groups are worked out afresh for each stage" {
  // v1 links all 11 until it has been applied.
  var rules: List<Rule> = [(:equal, numbered("v", 2, 4)), (:equal, numbered("v", 5, 11))]
  for name in ["v2", "v5"] { rules.push((:ascending, [name, "v1"])) }
  expect raised(numbered_fields(11), rules).schedule()
    == complete([numbered_stage(1, 1), numbered_stage(2, 4), numbered_stage(5, 11)])
}

test "a chain of 100 restarts from its far end" {
  rules: List<Rule> = List.filled_by(99, at => (:ascending, numbered("v", at + 1, at + 2)))
  expect raised(numbered_fields(100), rules).schedule()
    == complete(List.filled_by(100, at => numbered_stage(100 - at, 100 - at)))
}

test "a program that imports the package can show a stage" {
  expect "{pooler().schedule().stages[1]}" == "restart pooler to apply: pool, workers"
  expect "{proxy().schedule().stages[1]}" == "restart proxy, app to apply: client_tls, server_tls"
  expect "{star(11, 3).schedule().stages[0]}"
    == "restart c1, c2, c3, c4, c5, c6, c7, c8, c9, c10, c11 to apply: "
      + "v1, v2, v3, v4, v5, v6, v7, v8, v9, v10, v11 (too many to try every split)"
}

test "a high search limit doesn't slow a schedule whose restarts need no long search" {
  // The followers can all change with `a`. `b` is held by a chain that ends in the spared database.
  followers = numbered("v", 1, 40)
  chain = numbered("link", 1, 20)
  var fields: List<Field> = [("a", ["app"]), ("b", ["app"]), ("cap", ["db"])]
  for name in followers + chain { fields.push((name, [])) }

  var rules: List<Rule> = []
  for name in followers { rules.push((:ascending, [name, "a"])) }
  rules.push((:equal, ["a"] + followers))
  path = ["b"] + chain + ["cap"]
  for at in 1..path.size { rules.push((:ascending, path[at - 1..=at])) }

  settings = reloaded(fields, rules, fields.map(_ => 1), fields.map(_ => 2), 1 << 40)
  expect settings.schedule(spared: ["db"]).stages.is_empty()
}
