// Times schedules for ten services, c0 to c9, in which all 1,023 sets of them have to be tried.
import reconfig { Schedule, Schema, Settings, Stage }

fn are_equal(values: [Int]) -> Bool { values.all(value => value == values[0]) }
fn fit_in_first(values: [Int]) -> Bool { values[1..].sum() <= values[0] }

fn numbered(prefix: Str, first: Int, last: Int) -> List<Text> {
  List.filled_by(last - first + 1, at => "{prefix}{first + at}")
}

type Server {
  schema: Schema<Int> = Schema<Int>.new(),
  running: Map<Text, Int> = Map(),
  requested: Map<Text, Int> = Map(),
}

// An immediate field has no components.
fn Server.add(edit self, name: Str, components: [Text], from: Int = 1, to: Int = 2) {
  if components.is_empty() {
    @schema.add_immediate(name)
  } else {
    @schema.add_fixed(name, components)
  }

  @running[name] = from
  @requested[name] = to
}

// Deals the fields in turn to the services.
fn Server.deal(edit self, names: [Text]) {
  for at, name in names { @add(name, ["c{at % 10}"]) }
}

// The fields add up to at most `cap`, which has room for all the changes once db has restarted.
fn Server.add_budget(edit self, cap: Str, names: [Text], room: Int) {
  @add(cap, ["db"], from: names.size + room, to: 2 * names.size)
  @schema.add_constraint("budget", [cap] + names, fit_in_first)
}

fn Server.schedules(self, what: Str, spared: [Text], expected: Schedule) -> Bool {
  var settings = Settings.new(@schema, @running)
  _ = settings.request(@requested)
  start = Clock.monotonic()
  schedule = settings.schedule(spared)
  took = Clock.monotonic() - start
  Console.print("{what}: {took}")
  if took > 10s { Log.line("that has to take under 10 seconds") }
  if schedule != expected { Log.line("the schedule is wrong: {schedule}") }
  took <= 10s and schedule == expected
}

const services: List<Text> = numbered("c", 0, 9)
const v: List<Text> = numbered("v", 1, 100)

fn unrelated_budget_passes() -> Bool {
  tls = numbered("tls", 0, 9)
  var server = Server {}
  for name in v { server.add(name, []) }
  server.add_budget("cap", v, room: 50)
  server.deal(tls)
  server.schema.add_constraint("tls", tls, are_equal)
  server.schedules("beside a budget", ["db"], Schedule {
    stages: [Stage { components: services, fields: tls }],
    waiting: v[50..] + ["cap"],
  })
}

// The fields of `names` that `deal` gives to a service from `first` to `last`.
fn dealt(names: [Text], first: Int, last: Int) -> List<Text> {
  List.filled_by(names.size, at => at).filter(at => first <= at % 10 <= last).map(at => names[at])
}

// There's room for the changes of `ready` services.
fn shared_budget_passes(ready: Size) -> Bool {
  var server = Server {}
  server.deal(v)
  server.add_budget("cap", v, room: 10 * ready)
  server.schedules("a budget with room for {ready}", ["db"], Schedule {
    stages: List.filled_by(ready, at => Stage { components: ["c{at}"], fields: dealt(v, at, at) }),
    waiting: dealt(v, ready, 9) + ["cap"],
  })
}

fn lockstep_passes() -> Bool {
  var server = Server {}
  server.deal(v)
  server.schema.add_constraint("equal", v, are_equal)
  server.schedules("all equal", [], Schedule {
    stages: [Stage { components: services, fields: v }],
    waiting: [],
  })
}

fn main() -> u8 {
  passed = unrelated_budget_passes()
    and shared_budget_passes(0)
    and shared_budget_passes(5)
    and lockstep_passes()
  if passed { 0 } else { 1 }
}
