import ./tests/helpers { is_ascending }

fn pool_schema() -> Schema<Int> {
  var schema = Schema<Int>.new()
  schema.add_fixed("pool", ["database"])
  schema.add_immediate("workers")
  schema.add_constraint("workers fit the pool", ["workers", "pool"], is_ascending)
  schema
}

test "a constraint gets its values in the order that it lists them" {
  schema = pool_schema()
  expect schema.validate(Map.of_pairs([("pool", 8), ("workers", 4)])) succeeds
  expect schema.validate(Map.of_pairs([("pool", 4), ("workers", 8)])) fails Invalid {
    problems: [:breaks("workers fit the pool")],
  }
}

test "every field has to be given, and no other" {
  schema = pool_schema()
  expect schema.validate(Map.of_pairs([("pool", 8)])) fails Invalid {
    problems: [:missing("workers")],
  }

  expect schema.validate(Map.of_pairs([("pool", 8), ("wrokers", 4)])) fails Invalid {
    problems: [:unknown("wrokers"), :missing("workers")],
  }
}

test "an empty schema accepts only empty settings" {
  schema = Schema<Int>.new()
  expect schema.validate(Map()) succeeds
  expect schema.validate(Map.of_pairs([("pool", 8)])) fails Invalid { problems: [:unknown("pool")] }
}

test "a float is accepted unless it's NaN" {
  var schema = Schema<F64>.new()
  schema.add_immediate("rate")
  expect schema.validate(Map.of_pairs([("rate", F64.infinity())])) succeeds
  expect schema.validate(Map.of_pairs([("rate", 0.0 / 0.0)])) fails Invalid {
    problems: [:not_comparable("rate")],
  }
}

test "a bad declaration is refused, and changes nothing" {
  var schema = pool_schema()
  expect schema.add_immediate("pool") fails :duplicate_field("pool")
  expect schema.add_fixed("workers", ["http"]) fails :duplicate_field("workers")
  expect schema.add_fixed("port", []) fails :no_component("port")
  expect schema.add_constraint("typo", ["pool", "port"], is_ascending) fails :undeclared_field(
    "port"
  )
  expect schema == pool_schema()
}

test "a constraint that lists a field twice is linked to it once" {
  var schema = pool_schema()
  schema.add_constraint("twice", ["pool", "pool"], is_ascending)
  expect schema.fields["pool"].constraints == [0, 1] and schema.fields["workers"].constraints == [0]
}

test "each failure names what's wrong" {
  expect "{SchemaError.duplicate_field("a")}" == "the field a is declared twice"
  expect "{SchemaError.no_component("a")}" == "the fixed field a has no component to restart"
  expect "{SchemaError.undeclared_field("a")}"
    == "a constraint reads the field a, which isn't declared"
  expect "{Problem.unknown("a")}" == "there is no setting called a"
  expect "{Problem.missing("a")}" == "the setting a is missing"
  expect "{Problem.not_comparable("a")}"
    == "the setting a has a value, such as NaN, that can't be compared"
  expect "{Problem.breaks("a fits b")}" == "the settings break a constraint: a fits b"
}
