// What the tests and the scripts in test/ share. A script can't import a .tests file.

import reconfig { Schema }

// Whether the first value is at most the second. It ignores any others.
pub fn at_most<Value: Ordered>(values: [Value]) -> Bool { values[0] <= values[1] }

pub fn is_ascending(values: [Int]) -> Bool { values.is_sorted() }
pub fn are_all_equal(values: [Int]) -> Bool { values.all(value => value == values[0]) }
pub fn fit_in_first(values: [Int]) -> Bool { values[1..].sum() <= values[0] }
pub fn allow_all(_values: [Int]) -> Bool { true }

// The second value has to stay at 0 until the first, which is a fixed field's, becomes 1.
pub fn is_lifted_or_unchanged(values: [Int]) -> Bool { values[0] == 1 or values[1] == 0 }

// Returns names such as v1, v2 and v3.
pub fn numbered(prefix: Str, first: Int, last: Int) -> List<Text> {
  List.filled_by(last - first + 1, at => "{prefix}{first + at}")
}

// Gives the values their names, in order. Any names that are left over get no value.
pub fn named<Value: Owned + Copy>(names: [Text], values: [Value]) -> Map<Text, Value> {
  var by_name = Map<Text, Value>()
  for at, value in values { by_name[names[at]] = value }
  by_name
}

// Returns the number that these digits spell, which is their row in a truth table.
pub fn row(digits: [Int], base: Int) -> Int {
  var number = 0
  for digit in digits { number = number * base + digit }
  number
}

// Declares a fixed field, or an immediate one if there are no components.
pub fn declare(edit schema: Schema<Int>, name: Str, components: [Text]) {
  if components.is_empty() {
    schema.add_immediate(name)
  } else {
    schema.add_fixed(name, components)
  }
}
