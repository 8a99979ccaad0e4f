// Runs the package's public calls on small random schemas, and judges each plan by trying every
// mixture. A constraint here is a truth table, so it can be any function at all. Its test panics if
// it's run on values that break a constraint that it relies on.

import random
import reconfig { Invalid, Plan, Problem, Reason, Schema, Settings }
import ./helpers { declare, row }

const names: List<Text> = ["a", "b", "c", "d", "e", "f", "g"]
const component_sets: List<List<Text>> = [["front"], ["back"], ["front", "back"]]

// Each value is 0, 1 or 2, and `permitted` has a row for each number that they spell in base 3.
pub data Rule { name: Text, fields: List<Text>, permitted: List<Bool> }

pub data World {
  owners: Map<Text, List<Text>>,
  rules: List<Rule>,
  // Sets of values that all the rules permit. Few others are valid.
  valid: List<Map<Text, Int>>,
}

fn Rule.permits(self, values: Map<Text, Int>) -> Bool {
  @permitted[row(@fields.map(name => values[name]), base: 3)]
}

fn trusting_test(arguments: [Int], rule: Rule, relied_on: [Rule]) -> Bool {
  var values = Map<Text, Int>()
  for at, name in rule.fields { values[name] = arguments[at] }
  if not relied_on.all(other => other.permits(values)) { panic("it relies on a broken rule") }
  rule.permits(values)
}

fn random_values(edit rng: random.Rng) -> Map<Text, Int> {
  Map.of(names, name => (name, rng.below(3)))
}

// In a `nested` world, about half of the rules read all of an earlier rule's fields.
type Layout = scattered | nested

fn random_fields(edit rng: random.Rng, layout: Layout, earlier: [Rule]) -> List<Text> {
  if layout is :nested and rng.chance(0.5) and rng.choice(earlier) is some(rule) {
    var fields = Set.of(rule.fields + [names[rng.below(names.size)]]).into_list()
    rng.shuffle(edit fields)
    return fields
  }

  List.filled_by(rng.between(1, 5), _ => names[rng.below(names.size)])
}

fn random_world(edit rng: random.Rng, layout: Layout) -> World {
  var owners = Map<Text, List<Text>>(), rules = List<Rule>()
  for name in names {
    owners[name] = if rng.chance(0.3) { component_sets[rng.below(3)] } else { [] }
  }

  valid = List.filled_by(4, _ => random_values(edit rng))
  for number in 0..rng.below(7) {
    fields = random_fields(edit rng, layout, rules)
    var permitted = List.filled_by(3.pow(fields.size), _ => rng.chance(0.5))
    for values in valid {
      permitted[row(fields.map(name => values[name]), base: 3)] = true
    }

    rules.push(Rule { name: "rule {number}", fields, permitted })
  }

  World { owners, rules, valid }
}

pub fn World.schema(self) -> Schema<Int> {
  var schema = Schema<Int>.new()
  for name, owners in @owners { declare(edit schema, name, owners) }

  for at, rule in @rules {
    schema.add_constraint(rule.name, rule.fields, trusting_test(_, rule, @relied_on(at)))
  }

  schema
}

fn World.relied_on(self, at: Size) -> List<Rule> {
  @rules[..at].filter(earlier => earlier.fields.all(name => @rules[at].fields.has(name)))
}

// Leaves out the broken rules that rely on a broken one, as a reason does.
fn World.broken(self, values: Map<Text, Int>) -> List<Text> {
  var broken = List<Text>()
  for at, rule in @rules {
    if not rule.permits(values) and @relied_on(at).all(other => other.permits(values)) {
      broken.push(rule.name)
    }
  }

  broken
}

fn World.is_free(self, name: Str, restarted: [Text]) -> Bool {
  @owners[name].all(owner => restarted.has(owner))
}

// Returns the changes of each valid way to apply more of the request.
fn World.ways(
  self,
  running: Map<Text, Int>,
  requested: Map<Text, Int>,
  restarted: [Text],
) -> List<List<Text>> {
  held = names.filter(name => running[name] != requested[name] and @is_free(name, restarted))
  var ways = List<List<Text>>()
  for subset in 1..(1 << held.size) {
    var values = copy running, applied = List<Text>()
    for bit, name in held {
      if ((subset >> bit) & 1) == 0 { continue }
      values[name] = requested[name]
      applied.push(name)
    }

    if @broken(values).is_empty() { ways.push(applied) }
  }

  ways
}

// Whether one of the ways has this change, and gives up none that was made to an earlier field.
fn deserved_room(name: Str, changed: [Text], ways: [List<Text>]) -> Bool {
  earlier = changed.filter(other => other < name)  // The names are in alphabetical order.
  ways.any(way => way.has(name) and earlier.all(other => way.has(other)))
}

fn World.judge(
  self,
  plan: Plan<Int>,
  before: Map<Text, Int>,
  requested: Map<Text, Int>,
  restarted: [Text],
) {
  running = plan.running
  expect running.size == names.size and @broken(running).is_empty()
  expect plan.changed == names.filter(name => running[name] != before[name])
  expect plan.changed.all(name => running[name] == requested[name] and @is_free(name, restarted))

  waiting = names.filter(name => running[name] != requested[name])
  expect plan.pending.keys() == waiting
  var restarts = List<Text>()
  for owner in waiting.flat_map(name => @owners[name]) { _ = restarts.push_unique(owner) }
  expect plan.restarts == restarts and restarts.is_empty() == waiting.is_empty()

  missed = @ways(running, requested, restarted).flat_map(way => way)
  ways = @ways(before, requested, restarted)
  for name, pending in plan.pending {
    var alone = copy running
    alone[name] = requested[name]
    expect pending.value == requested[name]
    expect @is_free(name, restarted) == (pending.reason is not :needs_restart(_))
    match pending.reason {
      :needs_restart(components) => expect components == @owners[name]
      :clashes(constraints) => {
        expect constraints == @broken(alone) and not missed.has(name)
        expect not deserved_room(name, plan.changed, ways)
      }
      :undecided(constraints) => expect constraints == @broken(alone) and not constraints.is_empty()
    }
  }
}

// Makes a series of random calls, and returns the reason for every change that had to wait.
fn play(seed: Int, search_limit: Int, layout: Layout = :scattered) -> List<Reason> {
  var rng = random.new(seed), reasons = List<Reason>()
  world = random_world(edit rng, layout)
  var requested = world.valid[0]
  var settings = Settings.new(world.schema(), requested, search_limit)

  for _ in 0..12 {
    before = copy settings
    var restarted = List<Text>()
    plan = match rng.below(8) {
      0 => {
        restarted = ["front", "back"]
        settings.restart_all()
      }
      1 => {
        restarted = component_sets[rng.below(3)]
        settings.restart(restarted)
      }
      else => {
        values = if rng.chance(0.7) { world.valid[rng.below(4)] } else { random_values(edit rng) }
        broken = world.broken(values).map(name => Problem.breaks(name))
        if not broken.is_empty() {
          expect settings.request(values) fails Invalid { problems } and problems == broken
          expect settings.running == before.running and settings.pending == before.pending
          expect settings.requested == requested
          continue
        }

        requested = values
        settings.request(values)
      }
    }

    world.judge(plan, before.running, requested, restarted)
    expect settings.running == plan.running and settings.pending == plan.pending
    expect settings.requested == requested

    var preview = copy settings
    expect preview.restart(plan.restarts).running == requested
    for _, pending in plan.pending { reasons.push(pending.reason) }
  }

  reasons
}

test "every plan is valid, and holds back only what it has to" (seed: Int) {
  expect play(seed, reconfig.default_search_limit).all(reason => reason is not :undecided(_))
}

type SmallLimit = Int where 1 <= it <= 6

test "with a small search limit, whatever is missed is undecided" (seed: Int, limit: SmallLimit) {
  _ = play(seed, limit)
}

test "no test is run on values that break a rule that it relies on, however they're nested" {
  set_time_limit(120s)
  limit = each(2, reconfig.default_search_limit)
  for seed in 0..500 { _ = play(seed, limit, :nested) }
}

test "the random worlds reach every kind of reason" {
  var reasons = List<Reason>()
  for seed in 0..2000 { reasons.append(play(seed, 3)) }
  expect reasons.count(reason => reason is :needs_restart(_)) > 100
  expect reasons.count(reason => reason is :clashes(_)) > 100
  expect reasons.count(reason => reason is :undecided(_)) > 100
}
