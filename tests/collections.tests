// Examples of settings whose values are Sets and Lists.

import reconfig { Invalid, Schema, Settings }

fn hosts<Value: Owned + Copy + Equal>(value: Value) -> Map<Text, Value> {
  Map.of_pairs([("hosts", value)])
}

fn proxy<Value: Owned + Copy + Equal>(running: Value) -> Settings<Value> {
  var schema = Schema<Value>.new()
  schema.add_fixed("hosts", ["proxy"])
  Settings.new(schema, hosts(running))
}

const in_order: List<Text> = ["a", "b"]
const reordered: List<Text> = ["b", "a"]

test "reordering a Set isn't a change" {
  var settings = proxy(Set.of(in_order))
  plan = settings.request(hosts(Set.of(reordered)))
  expect plan.changed.is_empty() and plan.running["hosts"].keys() == in_order
  expect plan.pending.is_empty() and plan.restarts.is_empty()
  expect settings.restart_all().changed.is_empty()
}

test "reordering a List is a change" {
  var settings = proxy(in_order)
  plan = settings.request(hosts(reordered))
  expect plan.changed.is_empty() and plan.pending.keys() == ["hosts"] and plan.restarts == ["proxy"]
}

fn buckets(take bounds: List<F64>) -> Map<Text, List<F64>> { Map.of_pairs([("buckets", bounds)]) }

test "a List may hold an infinity, but not a NaN" {
  var schema = Schema<List<F64>>.new()
  schema.add_immediate("buckets")
  var settings = Settings.new(schema, buckets([0.5, 1.0]))
  before = copy settings

  expect settings.request(buckets([0.5, 0.0 / 0.0])) fails Invalid(refusal)
    and "{refusal}" == "the setting buckets has a value, such as NaN, that can't be compared"
  expect settings == before

  plan = settings.request(buckets([0.5, F64.infinity()]))
  expect plan.changed == ["buckets"] and plan.running == buckets([0.5, F64.infinity()])
}
