// Tries the search at the sizes that README.md says it settles, on random schemas in which many
// changes compete. Each plan has to be exactly the best one, with no change undecided.

import random
import reconfig { Schema, Settings }
import ./helpers { is_lifted_or_unchanged, numbered, row }

// The fields are numbered in the order that they're declared, and each is asked to go from 0 to 1.
// `permitted` has a row for each number that a rule's fields spell in binary. Row 0 is always true.
data Rule { fields: List<Size>, permitted: List<Bool> }

fn Rule.permits(self, bits: [Int]) -> Bool {
  @permitted[row(@fields.map(field => bits[field]), base: 2)]
}

// Every constraint also reads a fixed field first. Changing that lifts them all, so the request is
// valid.
fn is_lifted_or_permitted(values: [Int], permitted: [Bool]) -> Bool {
  values[0] == 1 or permitted[row(values[1..], base: 2)]
}

// When changes are `tangled`, a constraint that always clashes reads them, so each needs a search.
type Start = plain | tangled

data Outcome { bits: List<Int>, undecided: Int = 0 }

fn outcome(
  size: Size,
  rules: [Rule],
  start: Start,
  limit: Int = reconfig.default_search_limit,
) -> Outcome {
  names = numbered("", 0, size - 1)
  var schema = Schema<Int>.new()
  for name in names { schema.add_immediate(name) }
  schema.add_fixed("lifted", ["server"])
  for number, rule in rules {
    fields = ["lifted"] + rule.fields.map(field => names[field])
    schema.add_constraint("rule {number}", fields, is_lifted_or_permitted(_, rule.permitted))
  }

  // This one always clashes, whatever the other fields do.
  schema.add_immediate("held")
  tangled = names.filter(_ => start is :tangled)
  schema.add_constraint("held", ["lifted", "held"] + tangled, is_lifted_or_unchanged)

  all_names = names + ["lifted", "held"]
  var settings = Settings.new(schema, Map.of(all_names, name => (name, 0)), limit)
  plan = settings.request(Map.of(all_names, name => (name, 1)))
  Outcome {
    bits: names.map(name => plan.running[name]),
    undecided: plan.pending.count((_, change) => change.reason is :undecided(_)),
  }
}

fn shuffled(edit rng: random.Rng, size: Size) -> List<Size> {
  var fields = List.filled_by(size, field => Size(field))
  rng.shuffle(edit fields)
  fields
}

// Returns a few rules, each of which reads any number of the fields, in any order. A rule that
// permits little makes for a long search, and one that permits much makes for many rivals.
fn wide_rules(edit rng: random.Rng, size: Size) -> List<Rule> {
  List.filled_by(rng.between(1, 3), _ => {
    width = if rng.chance(0.5) { size } else { rng.between(1, size) }
    fields = copy shuffled(edit rng, size)[..width]
    share = [0.0, 0.02, 0.2, 0.5, 0.8][rng.below(5)]
    Rule { fields, permitted: List.filled_by(1 << fields.size, at => at == 0 or rng.chance(share)) }
  })
}

// Counting down in binary meets the mixtures in order of preference.
fn best_by_counting(size: Size, rules: [Rule]) -> List<Int> {
  for number in reverse 0..(1 << size) {
    bits = List.filled_by(size, field => (number >> (size - 1 - field)) & 1)
    if rules.all(rule => rule.permits(bits)) { return bits }
  }

  panic("changing nothing is always permitted")
}

type FewChanges = Int where 1 <= it <= 11

test "n changes are settled in 2^(n - 1) tries, whatever the rules" (seed: Int, size: FewChanges) {
  var rng = random.new(seed)
  rules = wide_rules(edit rng, size)
  best = Outcome { bits: best_by_counting(size, rules) }
  for start in Start.all { expect outcome(size, rules, start, 1 << (size - 1)) == best }
}

test "the default limit settles any number of groups of 11 linked changes" (seed: Int) {
  set_time_limit(120s)
  var rng = random.new(seed), rules = List<Rule>(), best = List.filled(33, 0)

  // The groups' fields are declared in among each other.
  for scattered in shuffled(edit rng, 33).chunks(11) {
    group = scattered.sorted()
    group_rules = wide_rules(edit rng, 11)
    for at, bit in best_by_counting(11, group_rules) { best[group[at]] = bit }
    for rule in group_rules {
      rules.push(Rule { ..rule, fields: rule.fields.map(at => group[at]) })
    }
  }

  for start in Start.all { expect outcome(33, rules, start) == Outcome { bits: best } }
}

// Returns rules on two fields each. The first ones link all of the fields in a chain or a tree, in
// which each needs the next, or both need each other. The rest are any rules at all.
fn pair_rules(edit rng: random.Rng, size: Size) -> List<Rule> {
  var rules = List<Rule>()
  path = shuffled(edit rng, size)
  reach = [1, 3, size][rng.below(3)]
  one_way = [0.0, 0.1, 0.9][rng.below(3)]
  for at in 1..size {
    from = path[at - 1 - rng.below(min(at, reach))]
    rules.push(Rule {
      fields: [from, path[at]],
      permitted: [true, rng.chance(one_way), false, true],
    })
  }

  for _ in 0..rng.below([3, 10, size][rng.below(3)]) {
    rules.push(Rule {
      fields: List.filled_by(2, _ => Size(rng.below(size))),
      permitted: List.filled_by(4, at => at == 0 or rng.chance(0.7)),
    })
  }

  rng.shuffle(edit rules)
  rules
}

// Takes each change in turn, with just those that it forces, if that's valid. It never has to take
// one back, since a broken rule on two fields leaves no choice of what to add.
fn best_by_forcing(size: Size, rules: [Rule]) -> List<Int> {
  var rules_of = List.filled(size, List<Rule>())
  for rule in rules {
    for field in rule.fields { rules_of[field].push(rule) }
  }

  var best = List.filled(size, 0)
  for first in 0..size {
    var bits = copy best, forced: List<Size> = [first], is_valid = true
    while is_valid and forced.pop() is some(field) {
      bits[field] = 1
      for rule in rules_of[field] {
        if rule.permits(bits) { continue }
        unchanged = rule.fields.filter(other => bits[other] == 0)
        if unchanged.is_empty() { is_valid = false }
        forced.extend(unchanged)
      }
    }

    if is_valid { best = bits }
  }

  best
}

test "the two models agree" (seed: Int, size: FewChanges) {
  var rng = random.new(seed)
  rules = pair_rules(edit rng, size)
  expect best_by_forcing(size, rules) == best_by_counting(size, rules)
}

type SomeChanges = Int where 1 <= it <= 60

test "n changes are settled in n tries, if the rules are on pairs" (seed: Int, size: SomeChanges) {
  var rng = random.new(seed)
  rules = pair_rules(edit rng, size)
  best = Outcome { bits: best_by_forcing(size, rules) }
  for start in Start.all { expect outcome(size, rules, start, size) == best }
}

test "the default limit settles 1,024 linked changes, if the rules are on pairs" {
  set_time_limit(120s)
  var rng = random.new(each(0..8))
  rules = pair_rules(edit rng, 1024)
  best = Outcome { bits: best_by_forcing(1024, rules) }
  for start in Start.all { expect outcome(1024, rules, start) == best }
}

test "the default limit doesn't always settle 1,025" {
  set_time_limit(120s)
  size = each(1024, 1025)

  // Each change needs the next, and it takes them all to find that the last rules out the first.
  var ring = List.filled_by(size - 1, at => {
    Rule { fields: [at, at + 1], permitted: [true, true, false, true] }
  })

  ring.push(Rule { fields: [size - 1, 0], permitted: [true, true, true, false] })
  expect outcome(size, ring, :plain)
    == Outcome { bits: [0] + List.filled(size - 1, 1), undecided: if size == 1024 { 0 } else { 1 } }
}

test "the random rules often need every one of those tries" {
  var wide = 0, pairs = 0
  for seed in 0..300 {
    var rng = random.new(seed)
    if outcome(6, wide_rules(edit rng, 6), :tangled, (1 << 5) - 1).undecided > 0 { wide += 1 }
    if outcome(20, pair_rules(edit rng, 20), :tangled, 20 - 1).undecided > 0 { pairs += 1 }
  }

  expect wide > 20 and pairs > 20
}
