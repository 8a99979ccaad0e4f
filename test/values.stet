// Times calls whose values are large. No constraint looks at more than their sizes.
import reconfig { Schema, Settings }

type Value = number(Int) | hosts(List<Text>)

fn Value.amount(self) -> Int {
  match self {
    :number(amount) => amount
    :hosts(names) => names.size
  }
}

fn hosts(count: Size) -> Value { :hosts(List.filled_by(count, at => "host-{at}.example.com")) }
fn numbered(count: Size) -> List<Text> { List.filled_by(count, at => "v{at + 1}") }

fn fit_in_first(values: [Value]) -> Bool {
  values[1..].sum(value => value.amount()) <= values[0].amount()
}

fn is_quick(what: Str, start: MonotonicTime) -> Bool {
  took = Clock.monotonic() - start
  Console.print("{what}: {took}")
  if took > 10s { Log.line("that has to take under 10 seconds") }
  took <= 10s
}

// 50 blocklists grow from 10,000 names to 11,000, and there's room for half of them to.
fn blocklists_pass() -> Bool {
  lists = numbered(50)
  var schema = Schema<Value>.new()
  for name in lists { schema.add_immediate(name) }
  schema.add_fixed("cap", ["firewall"])
  schema.add_constraint("budget", ["cap"] + lists, fit_in_first)

  var running = Map.of(lists, name => (name, hosts(10_000)))
  var requested = Map.of(lists, name => (name, hosts(11_000)))
  running["cap"] = :number(525_000)
  requested["cap"] = :number(1_000_000)

  var settings = Settings.new(schema, running)
  start = Clock.monotonic()
  plan = settings.request(requested)
  is_quick("blocklists", start)
    and plan.changed == lists[..25]
    and plan.pending.keys() == lists[25..] + ["cap"]
    and plan.restarts == ["firewall"]
}

fn main() -> u8 {
  if blocklists_pass() { 0 } else { 1 }
}
