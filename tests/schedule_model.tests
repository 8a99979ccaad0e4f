// Compares the schedules of random schemas with a slow model that looks at every set of units. The
// constraints are those of model.tests, which panic on values that break one that they rely on.

import random
import reconfig { Schedule, Settings, Stage }
import ./model { Rule, World }
import ./helpers { numbered, row }

// Most worlds are large, and most fields have their own component, so some groups pass 10 units.
fn random_world(edit rng: random.Rng) -> World {
  count = max(rng.between(2, 17), rng.between(2, 17))
  names = numbered("v", 0, count - 1)
  var owners = Map<Text, List<Text>>(), rules = List<Rule>()
  for at, name in names {
    owners[name] = match rng.below(10) {
      0 | 1 => []
      2 => ["c{rng.below(count)}"]
      3 => ["c{rng.below(count + 3)}", "c{at}"]
      else => ["c{at}"]
    }
  }

  valid = [Map.of(names, name => (name, 0)), Map.of(names, name => (name, min(rng.below(12), 1)))]
  leniency = rng.float()
  for number in 0..rng.below(2 * count) {
    fields = List.filled_by(rng.between(2, 4), _ => names[rng.below(count)])
    var permitted = List.filled_by(3.pow(fields.size), _ => rng.chance(leniency))
    for values in valid {
      permitted[row(fields.map(name => values[name]), base: 3)] = true
    }

    rules.push(Rule { name: "rule {number}", fields, permitted })
  }

  World { owners, rules, valid }
}

// Merges the sets that overlap, and drops the empty ones.
fn merged(sets: [Set<Text>]) -> List<Set<Text>> {
  var apart = List<Set<Text>>()
  for set in sets.filter(set => not set.is_empty()) {
    var whole = copy set
    for other in apart.filter(other => other.has_any(set)) { whole.add_all(other) }
    apart = apart.filter(other => not other.has_any(set)) + [whole]
  }

  apart
}

// Returns the units of each group.
fn linked_units(world: World, pending: [Text], spared: [Text]) -> List<List<Set<Text>>> {
  units = merged(pending.map(name => Set.of(world.owners[name])))
    .filter(unit => not spared.any(name => unit.has(name)))
  components = units.flat_map(unit => unit.keys())
  linking = pending.filter(name => world.owners[name].all(owner => components.has(owner)))

  // These sets mix fields and components, which never have the same name here.
  by_units = linking.map(name => Set.of(world.owners[name] + [name]))
  by_rules = world.rules.map(rule => Set.of(rule.fields.filter(name => linking.has(name))))
  merged(by_units + by_rules).map(group => units.filter(unit => group.has_any(unit)))
}

// Returns a stage for each set that's considered, with no fields yet.
fn considered(world: World, settings: Settings<Int>, spared: [Text]) -> List<Stage> {
  listed = settings.restarts()
  var stages = List<Stage>()
  for units in linked_units(world, settings.pending.keys(), spared) {
    for subset in 1..(1 << units.size) {
      count = Int(u64(subset).count_ones())
      if units.size > 10 and 2 < count < units.size { continue }
      var chosen = Set<Text>()
      for bit, unit in units {
        if ((subset >> bit) & 1) == 1 { chosen.add_all(unit) }
      }

      components = listed.filter(name => chosen.has(name))
      stages.push(Stage { components, fields: [], is_marked: count > 10 })
    }
  }

  stages
}

fn is_ready(world: World, settings: Settings<Int>, components: [Text]) -> Bool {
  var trial = copy settings
  trial.restart(components).pending
    .all((name, _) => { not world.owners[name].any(owner => components.has(owner)) })
}

fn model_schedule(world: World, settings: Settings<Int>, spared: [Text]) -> Schedule {
  listed = settings.restarts()
  var current = copy settings, stages = List<Stage>()
  loop {
    in_order = considered(world, current, spared).sorted_by(stage => {
      (stage.components.size, stage.components.filter_map(name => listed.find(name)))
    })

    next = in_order.first_where(stage => is_ready(world, current, stage.components)) else break
    stages.push(Stage { ..next, fields: current.restart(next.components).changed })
  }

  Schedule { stages, waiting: current.pending.keys() }
}

// Follows a schedule, and checks its promises without the model.
fn follow(edit settings: Settings<Int>, schedule: Schedule, spared: [Text]) {
  var restarted = List<Text>()
  for stage in schedule.stages {
    expect not stage.components.any(name => restarted.has(name) or spared.has(name))
    restarted.extend(stage.components)
    plan = settings.restart(stage.components)
    expect plan.changed == stage.fields and not plan.restarts.any(name => restarted.has(name))
  }

  expect settings.pending.keys() == schedule.waiting
  expect not spared.is_empty() or settings.running == settings.requested
}

fn checked_schedule(seed: Int, search_limit: Int) -> Schedule {
  var rng = random.new(seed)
  world = random_world(edit rng)
  var settings = Settings.new(world.schema(), world.valid[0], search_limit)
  _ = settings.request(world.valid[1])

  // The user may already have restarted something in an order of their own.
  if rng.chance(0.2) { _ = settings.restart(["c{rng.below(5)}"]) }
  spared = List.filled_by(max(rng.below(5) - 2, 0), _ => "c{rng.below(world.owners.size)}")

  schedule = settings.schedule(spared)
  expect schedule == model_schedule(world, settings, spared)
  follow(edit settings, schedule, spared)
  schedule
}

test "a schedule is the model's, and comes true, whatever the search limit" (seed: Int) {
  for limit in [1, 3, reconfig.default_search_limit] { _ = checked_schedule(seed, limit) }
}

test "the random worlds reach every kind of stage" {
  set_time_limit(120s)
  schedules = List.filled_by(1000, seed => checked_schedule(seed, 2))
  stages = schedules.flat_map(schedule => schedule.stages)
  expect stages.count(stage => stage.is_marked) > 20
  expect stages.count(stage => stage.components.size > 2 and not stage.is_marked) > 100
  expect stages.count(stage => stage.fields.size > stage.components.size) > 100
  expect schedules.count(schedule => schedule.stages.size > 0 and schedule.waiting.size > 0) > 100
}
