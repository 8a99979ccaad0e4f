// Times calls whose values are large. No constraint looks at more than their sizes.
import random
import reconfig { Schema, Settings }
import /tests/helpers { numbered }
import ./timing { check, timed }

type Value = number(Int) | hosts(List<Text>)

fn Value.amount(self) -> Int {
  match self {
    :number(amount) => amount
    :hosts(names) => names.size
  }
}

fn hosts(count: Size) -> Value { :hosts(List.filled_by(count, at => "host-{at}.example.com")) }

fn amounts_fit_in_first(values: [Value]) -> Bool {
  values[1..].sum(value => value.amount()) <= values[0].amount()
}

// 50 blocklists grow from 10,000 names to 11,000, and there's room for half of them to.
fn time_blocklists() {
  lists = numbered("v", 1, 50)
  var schema = Schema<Value>.new()
  for name in lists { schema.add_immediate(name) }
  schema.add_fixed("cap", ["firewall"])
  schema.add_constraint("budget", ["cap"] + lists, amounts_fit_in_first)

  var running = Map.of(lists, name => (name, hosts(10_000)))
  var requested = Map.of(lists, name => (name, hosts(11_000)))
  running["cap"] = :number(525_000)
  requested["cap"] = :number(1_000_000)

  var settings = Settings.new(schema, running)
  plan = timed("blocklists", limit: 10s, () => settings.request(requested))
  check(plan.changed == lists[..25] and plan.pending.keys() == lists[25..] + ["cap"])
  check(plan.restarts == ["firewall"])
}

// `bulk` is the same in every value, so it all has to be read to copy a value or to compare two.
data Padded { bulk: List<Text>, amount: Int }

// The first value is a fixed field's. Changing it lifts the constraint, so any request is valid.
fn is_lifted_or_near_zero(values: [Padded], slack: Int) -> Bool {
  values[0].amount == 1 or values[1..].sum(value => value.amount).abs() <= slack
}

// Makes each kind of call on a random schema, and returns what they changed or would. Its
// constraints overlap, some list a field twice, and the wide ones take whole searches and then
// pairs.
fn answers(seed: Int, bulk: List<Text>) -> List<List<Text>> {
  var rng = random.new(seed), schema = Schema<Padded>.new()
  names = numbered("v", 1, 30)
  for name in names[..27] { schema.add_immediate(name) }
  for name in names[27..] + ["lifted"] { schema.add_fixed(name, [name]) }
  for width in [rng.between(1, 4), rng.between(1, 4), 30, 60] {
    fields = ["lifted"] + List.filled_by(width, _ => names[rng.below(names.size)])
    schema.add_constraint("balance", fields, is_lifted_or_near_zero(_, rng.below(3)))
  }

  var requested = Map.of(names, name => (name, Padded { bulk, amount: rng.between(-20, 99) }))
  requested["lifted"] = Padded { bulk, amount: 1 }
  var settings =
    Settings.new(schema, Map.of(requested.keys(), name => (name, Padded { bulk, amount: 0 })))
  changed = settings.request(requested).changed
  waiting = settings.schedule(spared: ["lifted"]).waiting
  [changed, waiting, settings.restart(names[27..]).changed]
}

// Paying for the bulk on each try would take minutes.
fn time_padding(seed: Int) {
  expected = answers(seed, [])
  bulk = numbered("v", 1, 10_000)
  check(timed("padded values", limit: 10s, () => answers(seed, bulk)) == expected)
}

fn have_one_amount(values: [Value]) -> Bool {
  values.all(value => value.amount() == values[0].amount())
}

// Ten services have to change their 100 lists together, so all 1,023 sets of them are tried.
fn time_services() {
  lists = numbered("v", 1, 100)
  var schema = Schema<Value>.new()
  for at, name in lists { schema.add_fixed(name, ["c{at % 10}"]) }
  schema.add_constraint("one size", lists, have_one_amount)

  var settings = Settings.new(schema, Map.of(lists, name => (name, hosts(10_000))))
  _ = settings.request(Map.of(lists, name => (name, hosts(11_000))))
  schedule = timed("services", limit: 10s, () => settings.schedule())
  check(schedule.stages is [stage] and stage.fields == lists)
}

fn main() {
  time_blocklists()
  for seed in 1..=4 { time_padding(seed) }
  time_services()
}
