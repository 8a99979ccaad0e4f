// In a group of up to 40 linked changes, none waits that could take effect alone or with one other.

import random
import reconfig { Invalid, Schema, Settings, default_search_limit }
import ./helpers { at_most, declare, is_lifted_or_unchanged, numbered }

fn average_100(values: [Int]) -> Bool { values.sum() == 100 * values.size }

fn weights(count: Size) -> List<Text> { numbered("w", 1, count) }

// The weights are immediate, unless they're given components.
fn balancer(count: Size, components: [Text], limit: Int = default_search_limit) -> Settings<Int> {
  var schema = Schema<Int>.new()
  for name in weights(count) { declare(edit schema, name, components) }

  schema.add_fixed("cap", ["proxy"])
  schema.add_constraint("total", weights(count), average_100)
  schema.add_constraint("capped", ["w1", "cap"], at_most)

  var running = Map.of(weights(count), name => (name, 100))
  running["cap"] = 120
  Settings.new(schema, running, limit)
}

// w1 is over the running cap, and w2 makes up for it. The others move by 1.
fn reweighted(count: Size) -> Map<Text, Int> {
  var values: Map<Text, Int> = Map.of_pairs([("cap", 200), ("w1", 150), ("w2", 50)])
  for number in 3..=count {
    values["w{number}"] = if number % 2 == 1 { 101 } else { 99 }
  }

  values
}

test "two weights that are blocked don't hold back the others" {
  set_time_limit(120s)
  count = each(14, 40)
  var settings = balancer(count, [], each(default_search_limit, 2000))
  plan = settings.request(reweighted(count))
  expect plan.changed == weights(count)[2..] and plan.pending.keys() == ["w1", "w2", "cap"]
  expect settings.restart(["proxy"]).changed == ["w1", "w2", "cap"] and settings.pending.is_empty()
}

test "two weights that are blocked don't hold back the others at a restart" {
  var settings = balancer(40, ["balancer"])
  expect settings.request(reweighted(40)).changed.is_empty()
  expect settings.restart(["balancer"]).changed == weights(40)[2..]
}

// The first value is a fixed field's. Changing it lifts these, so that any request is valid.
fn is_lifted_or_balanced(values: [Int]) -> Bool { values[0] == 1 or values[1..].sum() == 0 }
fn is_lifted_or_led(values: [Int]) -> Bool { values[0] == 1 or values[1] == 0 or values[2] != 0 }

// Weights that have to add up to 0. Each pair in `leads` is a weight, and one that it can't move
// without.
fn balanced_schema(count: Size, blocked: [Text], leads: [(Text, Text)]) -> Schema<Int> {
  var schema = Schema<Int>.new()
  for name in weights(count) { schema.add_immediate(name) }
  schema.add_fixed("lifted", ["server"])
  schema.add_constraint("total", ["lifted"] + weights(count).reversed(), is_lifted_or_balanced)
  for name in blocked {
    schema.add_constraint("blocked", ["lifted", name], is_lifted_or_balanced)
  }

  for (name, leader) in leads {
    schema.add_constraint("led", ["lifted", name, leader], is_lifted_or_led)
  }

  schema
}

fn all_zero(count: Size) -> Map<Text, Int> {
  Map.of(weights(count) + ["lifted"], name => (name, 0))
}

test "random weights leave nothing waiting that's valid alone or with one partner" {
  set_time_limit(120s)
  var rng = random.new(each(0..12))
  count = each(16, 40)
  names = weights(count)
  blocked = List.filled_by(count / 4, _ => names[rng.below(count)])
  leads = List.filled_by(rng.below(count), _ => (names[rng.below(count)], names[rng.below(count)]))
  schema = balanced_schema(count, blocked, leads)

  // The moves differ widely in size, so that few combinations balance.
  var wanted = Map.of(names, name => (name, [-1, 1][rng.below(2)] * 5.pow(rng.below(count / 4))))
  wanted["lifted"] = 1
  var settings = Settings.new(schema, all_zero(count))
  plan = settings.request(wanted)
  expect schema.validate(plan.running) succeeds

  waiting = names.filter(name => plan.pending.has(name))
  for at, name in waiting {
    for partner in waiting[at..] {
      var more = copy plan.running
      more[name] = wanted[name]
      more[partner] = wanted[partner]
      expect schema.validate(more) fails Invalid { problems: [:breaks(_), ..] }
    }
  }
}

// Returns the weights that change, when the first ones are asked to make these moves and the rest
// can't be balanced. w40 is tried first, so that no search succeeds.
fn changed_by(moves: [Int], leads: [(Text, Text)]) -> List<Text> {
  var wanted = Map.of(weights(40), name => (name, 1000))
  for at, move in moves { wanted["w{at + 1}"] = move }
  wanted["lifted"] = 1
  var settings = Settings.new(balanced_schema(40, [], leads), all_zero(40))
  settings.request(wanted).changed
}

test "a pair is applied once later pairs have made room for it" {
  expect changed_by([1, -1, 5, -5, 25, -25], [("w1", "w3"), ("w3", "w5")]) == weights(6)
}

test "of two partners that would do, the one that was declared first is applied" {
  expect changed_by([1, -1, -1], []) == ["w1", "w2"]
  expect changed_by([1, 1, -1], []) == ["w1", "w3"]
}

// A schedule relies on this, since it tries a set of components without the unlinked changes.
test "a change that isn't linked to a group has no bearing on which of its pairs are tried" {
  set_time_limit(120s)
  var schema = Schema<Int>.new()
  blocked = numbered("blocked ", 1, 10)
  names = weights(41) + blocked + ["log_level"]
  for name in names { schema.add_immediate(name) }
  schema.add_fixed("lifted", ["server"])

  // w41's second search rules it out, which leaves 40. It stays undecided if the log level changes.
  schema.add_constraint("stuck", ["lifted", "w41"] + blocked, is_lifted_or_unchanged)
  schema.add_constraint("blocked", ["lifted"] + blocked, is_lifted_or_balanced)
  schema.add_constraint("total", ["lifted"] + weights(41).reversed(), is_lifted_or_balanced)

  running = Map.of(names + ["lifted"], name => (name, 0))
  var wanted = Map.of(running.keys(), name => (name, 1000))
  for (name, value) in [("w1", 1), ("w2", -1), ("lifted", 1), ("log_level", each(0, 1))] {
    wanted[name] = value
  }

  var settings = Settings.new(schema, running)
  expect settings.request(wanted).changed.filter(name => name != "log_level") == ["w1", "w2"]
}
