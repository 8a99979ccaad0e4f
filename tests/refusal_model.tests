// Checks the refusals of random values against a slow model. A rule's test panics if it's given a
// NaN, or values that break a rule that it relies on.

import random
import reconfig { Invalid, Problem, Schema }

const declared: List<Text> = ["d", "a", "e", "c", "b"]

// The fields add up to at most `limit`. A rule may read no field, or one field twice.
data Rule { name: Text, fields: List<Text>, limit: F64 }

fn Rule.permits(self, values: Map<Text, F64>) -> Bool {
  @fields.sum(name => values[name]) <= @limit
}

fn relied_on(rules: [Rule], at: Size) -> List<Rule> {
  rules[..at].filter(earlier => earlier.fields.all(name => rules[at].fields.has(name)))
}

fn trusting_test(arguments: [F64], rule: Rule, trusted: [Rule]) -> Bool {
  if arguments.any(value => value.is_nan()) { panic("it was given a NaN") }
  var values = Map<Text, F64>()
  for at, name in rule.fields { values[name] = arguments[at] }
  if not trusted.all(other => other.permits(values)) { panic("it relies on a broken rule") }
  rule.permits(values)
}

fn schema_of(rules: [Rule]) -> Schema<F64> {
  var schema = Schema<F64>.new()
  for name in declared { schema.add_immediate(name) }
  for at, rule in rules {
    schema.add_constraint(rule.name, rule.fields, trusting_test(_, rule, relied_on(rules, at)))
  }

  schema
}

fn random_rule(edit rng: random.Rng) -> Rule {
  fields = List.filled_by(rng.below(5), _ => declared[rng.below(declared.size)])
  Rule { name: "rule {rng.below(6)}", fields, limit: F64(rng.below(6) - 1) }
}

fn random_values(edit rng: random.Rng) -> Map<Text, F64> {
  var given = declared.filter(_ => rng.chance(0.9))
  for number in 0..rng.below(3) { given.push("extra {number}") }
  rng.shuffle(edit given)
  Map.of(given, name => (name, if rng.chance(0.1) { 0.0 / 0.0 } else { F64(rng.below(3)) }))
}

fn expected_problems(rules: [Rule], values: Map<Text, F64>) -> List<Problem> {
  usable = declared.filter(name => values.has(name) and not values[name].is_nan())
  var problems = List<Problem>()
  for name in values.keys().filter(name => not usable.has(name)) {
    problems.push(if declared.has(name) { :not_comparable(name) } else { :unknown(name) })
  }

  for name in declared.filter(name => not values.has(name)) { problems.push(:missing(name)) }
  for at, rule in rules {
    can_be_tested = rule.fields.all(name => usable.has(name))
      and relied_on(rules, at).all(other => other.permits(values))
    if can_be_tested and not rule.permits(values) { problems.push(:breaks(rule.name)) }
  }

  problems
}

test "a refusal lists exactly the model's problems, in its order" {
  var rng = random.new(0), accepted = 0, with_several_broken = 0
  for _ in 0..5000 {
    rules = List.filled_by(rng.below(9), _ => random_rule(edit rng))
    values = random_values(edit rng)
    expected = expected_problems(rules, values)
    if expected.is_empty() {
      expect schema_of(rules).validate(values) succeeds
      accepted += 1
    } else {
      expect schema_of(rules).validate(values) fails Invalid { problems } and problems == expected
      if expected.count(problem => problem is :breaks(_)) > 1 { with_several_broken += 1 }
    }
  }

  expect accepted > 100 and with_several_broken > 100
}
