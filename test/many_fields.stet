// Times one large request on each shape of schema, and checks how much of it takes effect. Every
// field goes from 1 to 2, including the fixed one, `limit`.
import reconfig { Schema, Settings }
import /tests/helpers { are_all_equal, is_ascending, numbered }
import ./timing { check, timed }

// `size` is the number of immediate fields, and `applied` is how many of them can change.
table Shape | size: Int | applied: Int {
  // Each field is at most the fixed one.
  separate  | 10_000    | 0
  // Each field is at most the next, and the last is at most the fixed one.
  chain     | 1000      | 0
  // Each field equals the next.
  lockstep  | 1024      | 1024
  // The fields share one budget, which has room for half of the changes.
  budget    | 100       | 50
}

// The first value is `limit`. The budget is 1.5 for each field, and rises to 3.
fn fit_budget(values: [Int]) -> Bool { 2 * values[1..].sum() <= 3 * values[0] * (values.size - 1) }

fn schema_of(shape: Shape, names: [Text]) -> Schema<Int> {
  var schema = Schema<Int>.new()
  for name in names { schema.add_immediate(name) }
  schema.add_fixed("limit", ["server"])

  // This one always clashes, and draws in the first field, so that the search runs.
  schema.add_immediate("held")
  schema.add_constraint("held", ["held", "limit", names[0]], is_ascending)

  match shape {
    :separate => for name in names { schema.add_constraint(name, [name, "limit"], is_ascending) }
    :chain => for at, name in names {
      schema.add_constraint(name, [name, names.get(at + 1) else "limit"], is_ascending)
    }
    :lockstep => for at in 1..names.size {
      schema.add_constraint(names[at], [names[at - 1], names[at]], are_all_equal)
    }
    :budget => schema.add_constraint("budget", ["limit"] + names, fit_budget)
  }

  schema
}

fn all_set_to(names: [Text], value: Int) -> Map<Text, Int> {
  Map.of(names + ["limit", "held"], name => (name, value))
}

fn main() {
  for shape in Shape.all {
    names = numbered("field ", 1, shape.size)
    var settings = Settings.new(schema_of(shape, names), all_set_to(names, 1))
    what = "{shape.name}, {shape.size} fields"
    plan = timed(what, limit: none, () => settings.request(all_set_to(names, 2)))
    check(plan.changed.size == shape.applied)
  }
}
