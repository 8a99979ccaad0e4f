// Times schedules for ten services, c0 to c9, in which all 1,023 sets of them have to be tried.
import reconfig { Schedule, Schema, Settings, Stage }
import /tests/helpers { are_all_equal, declare, fit_in_first, numbered }
import ./timing { check, timed }

fn are_positive(values: [Int]) -> Bool { values.all(value => value > 0) }

type Server {
  schema: Schema<Int> = Schema<Int>.new(),
  running: Map<Text, Int> = Map(),
  requested: Map<Text, Int> = Map(),
}

// An immediate field has no components.
fn Server.add(edit self, name: Str, components: [Text], from: Int = 1, to: Int = 2) {
  declare(edit @schema, name, components)

  @running[name] = from
  @requested[name] = to
}

// Deals the fields in turn to the services.
fn Server.deal(edit self, names: [Text]) {
  for at, name in names { @add(name, ["c{at % 10}"]) }
}

// The fields add up to at most `cap`, which has room for all the changes once db has restarted.
fn Server.add_budget(edit self, cap: Str, names: [Text], room: Int) {
  @add(cap, ["db"], from: names.size + room, to: 2 * names.size)
  @schema.add_constraint("budget", [cap] + names, fit_in_first)
}

fn Server.time_schedule(self, what: Str, spared: [Text], expected: Schedule) {
  var settings = Settings.new(@schema, @running)
  _ = settings.request(@requested)
  check(timed(what, limit: 10s, () => settings.schedule(spared)) == expected)
}

const services: List<Text> = numbered("c", 0, 9)
const v: List<Text> = numbered("v", 1, 100)

fn time_unrelated_budget() {
  tls = numbered("tls", 0, 9)
  var server = Server {}
  for name in v { server.add(name, []) }
  server.add_budget("cap", v, room: 50)
  server.deal(tls)
  server.schema.add_constraint("tls", tls, are_all_equal)
  server.time_schedule("beside a budget", ["db"], Schedule {
    stages: [Stage { components: services, fields: tls }],
    waiting: v[50..] + ["cap"],
  })
}

// The fields of `names` that `deal` gives to a service from `first` to `last`.
fn dealt(names: [Text], first: Int, last: Int) -> List<Text> {
  List.filled_by(names.size, at => at).filter(at => first <= at % 10 <= last).map(at => names[at])
}

// There's room for the changes of `ready` services.
fn time_shared_budget(ready: Size) {
  var server = Server {}
  server.deal(v)
  server.add_budget("cap", v, room: 10 * ready)
  server.time_schedule("a budget with room for {ready}", ["db"], Schedule {
    stages: List.filled_by(ready, at => Stage { components: ["c{at}"], fields: dealt(v, at, at) }),
    waiting: dealt(v, ready, 9) + ["cap"],
  })
}

fn time_lockstep() {
  var server = Server {}
  server.deal(v)
  server.schema.add_constraint("equal", v, are_all_equal)
  server.time_schedule("all equal", [], Schedule {
    stages: [Stage { components: services, fields: v }],
    waiting: [],
  })
}

// Why no set of services is ready while db is spared.
type Obstacle =
  // Their fields are over a budget.
  | budget
  // They are, and it also holds back a few immediate changes.
  | mixed_budget
  // They have to change together, and are over a budget that holds back many immediate changes.
  | lockstep_in_budget
  // They'd fit, but each one's restart frees an earlier field, which takes the room.
  | rivals

// Returns a server that also has 50 held changes that nothing links to the services.
fn blocked(obstacle: Obstacle) -> Server {
  var server = Server {}
  for name in v { server.add(name, []) }
  server.add_budget("cap", v, room: 50)

  fixed = numbered("fixed", 1, 50)
  immediate = numbered("immediate", 1, match obstacle {
    :budget => 0
    :mixed_budget => 3
    :lockstep_in_budget | :rivals => 50
  })

  for name in immediate { server.add(name, []) }
  server.deal(fixed)
  if obstacle is not :rivals { server.add_budget("shared cap", immediate + fixed, room: 0) }
  if obstacle is :lockstep_in_budget { server.schema.add_constraint("equal", fixed, are_all_equal) }
  if obstacle is :rivals {
    server.schema.add_constraint("link", fixed, are_positive)
    server.deal(numbered("slots", 1, 50))
    for at, rival in immediate {
      server.schema.add_constraint("slots", ["slots{at + 1}", rival], fit_in_first)
      server.add_budget("cap{at}", [rival, fixed[at]], room: 1)
    }
  }

  server
}

fn time_obstacle(obstacle: Obstacle) {
  server = blocked(obstacle)
  waiting = server.running.keys().filter(name => not v[..50].has(name))
  server.time_schedule(obstacle.name, ["db"], Schedule { stages: [], waiting })
}

fn main() {
  time_unrelated_budget()
  time_shared_budget(0)
  time_shared_budget(5)
  time_lockstep()
  for obstacle in Obstacle.all { time_obstacle(obstacle) }
}
