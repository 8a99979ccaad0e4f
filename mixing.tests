import ./tests/helpers { are_all_equal, at_most, is_ascending, named }

fn fit_in_last(values: [Int]) -> Bool { values[..values.size - 1].sum() <= values[values.size - 1] }

// The fields are a, b, c and so on, and a constraint lists its fields as a word, such as "ab".
fn letters(word: Str) -> List<Text> { word.chars.map(letter => "{letter}") }

fn lettered(values: [Int]) -> Map<Text, Int> {
  named(letters("abcdefghijklmnopqrstuvwxyz"), values)
}

data Rule { fields: Text, test: fn([Int]) -> Bool }

// Returns the mixture's values, and the undecided changes as a word.
fn mixed(
  rules: [Rule],
  running: [Int],
  requested: [Int],
  changes: Str,
  limit: SearchLimit = 100,
) -> (List<Int>, Text) {
  // This is what `mix` asks of its callers: each change is a real one, and is listed once.
  require running.size == requested.size
  require letters(changes).all(name => lettered(running).get(name) != lettered(requested).get(name))
  require Set.of(letters(changes)).size == changes.size

  var schema = Schema<Int>.new()
  for name, _ in lettered(running) { schema.add_immediate(name) }
  for rule in rules {
    schema.add_constraint(rule.fields, letters(rule.fields), rule.test)
  }

  mixture = mix(schema, lettered(running), lettered(requested), letters(changes), limit)
  (mixture.values.values(), mixture.undecided.keys().sorted().join(""))
}

fn rule(fields: Str, take test: fn([Int]) -> Bool) -> Rule { Rule { fields, test } }

test "a change that would clash is held back, and the others aren't" {
  rules = [rule("ab", is_ascending)]
  expect mixed(rules, [1, 2, 0], [5, 9, 7], "ac") == ([1, 2, 7], "")
  expect mixed(rules, [1, 2, 0], [2, 9, 7], "ac") == ([2, 2, 7], "")
}

test "holding one change holds those that depend on it" {
  rules = [rule("ab", is_ascending), rule("bc", is_ascending)]
  expect mixed(rules, [1, 2, 3], [7, 8, 9], each("ab", "ba")) == ([1, 2, 3], "")
  expect mixed(rules, [1, 2, 3], [2, 8, 9], each("ab", "ba")) == ([2, 2, 3], "")
}

test "changes that are only valid together are applied together" {
  rules = [rule("abc", are_all_equal), rule("de", is_ascending)]
  expect mixed(rules, [1, 1, 1, 1, 1], [2, 2, 2, 2, 2], "abcd") == ([2, 2, 2, 1, 1], "")
}

test "when there's room for one of two changes, the first gets it" {
  rules = [rule("abc", fit_in_last)]
  expect mixed(rules, [1, 1, 6], [5, 5, 10], "ab") == ([5, 1, 6], "")
  expect mixed(rules, [1, 1, 6], [5, 5, 10], "ba") == ([1, 5, 6], "")
}

test "a partner gives way to an earlier change, if another partner will do" {
  // a needs c or d to shrink, and b only fits if c doesn't.
  rules = [rule(each("acde", "adce"), fit_in_last), rule("bc", is_ascending)]
  expect mixed(rules, [1, 1, 5, 5, 11], [5, 5, 1, 1, 11], "abcd") == ([5, 5, 5, 1, 11], "")
}

test "a partner doesn't give way if an earlier change can't do without it" {
  // a needs c to shrink, and b only fits if it doesn't.
  rules = [rule("acd", fit_in_last), rule("bc", is_ascending)]
  expect mixed(rules, [1, 1, 5, 6], [5, 5, 1, 6], "abc") == ([5, 1, 1, 6], "")
}

test "a partner that doesn't help is put back" {
  // a only fits if c shrinks, and b is tried first.
  rules = [rule("abcd", fit_in_last)]
  expect mixed(rules, [1, 1, 5, 7], [5, 9, 1, 15], "abc") == ([5, 1, 1, 7], "")
}

test "a change that reaches the limit waits, and is undecided" {
  // d can't change, and its clash draws in a.
  rules = [rule("abc", are_all_equal), rule("dea", is_ascending)]
  expect mixed(rules, [1, 1, 1, 1, 1], [2, 2, 2, 2, 2], "abcd", 2) == ([1, 1, 1, 1, 1], "abcd")
  expect mixed(rules, [1, 1, 1, 1, 1], [2, 2, 2, 2, 2], "abcd", 3) == ([2, 2, 2, 1, 1], "")
}

test "a change that reached the limit is tried again after a later one makes room" {
  rules = [rule("abcd", fit_in_last)]

  // One try can't show that b wouldn't fit in place of c, which comes after it. Four can.
  expect mixed(rules, [1, 1, 5, 7], [5, 9, 1, 15], "abc", 1) == ([5, 1, 1, 7], "b")
  expect mixed(rules, [1, 1, 5, 7], [5, 9, 1, 15], "abc", 4) == ([5, 1, 1, 7], "")
}

test "a change that reached the limit is undecided if a later one then takes its room" {
  // a and c move together, and there's room for either a or b.
  rules = [rule("abd", fit_in_last), rule("ac", are_all_equal)]
  expect mixed(rules, [1, 1, 1, 6], [5, 5, 5, 10], "abc", 1) == ([1, 5, 1, 6], "a")
  expect mixed(rules, [1, 1, 1, 6], [5, 5, 5, 10], "abc", 2) == ([5, 1, 5, 6], "")
}

test "a change that reached the limit is ruled out once those that it needs have been" {
  rules = [rule("ab", is_ascending), rule("bc", is_ascending), rule("cd", is_ascending)]
  expect mixed(rules, [1, 1, 1, 1], [2, 2, 2, 2], "abc", 1) == ([1, 1, 1, 1], "")
}

test "a change that has had its two searches is still applied once it fits by itself" {
  // Each change needs the next, and f's clash draws them all in.
  rules = [
    rule("ab", is_ascending),
    rule("bc", is_ascending),
    rule("cd", is_ascending),
    rule("de", is_ascending),
    rule("fgabcde", at_most),
  ]

  running = [1, 1, 1, 1, 1, 1, 1]
  expect mixed(rules, running, [2, 2, 2, 2, 2, 2, 2], "abcdef", 2).0 == [2, 2, 2, 2, 2, 1, 1]
}

test "the limit doesn't matter when nothing clashes" {
  expect mixed([rule("abc", are_all_equal)], [1, 1, 1], [2, 2, 2], "abc", 1) == ([2, 2, 2], "")
}

test "the limit doesn't matter to changes that have no part in the clash, even if they're linked" {
  rules = [rule("abc", are_all_equal), rule("de", is_ascending), rule("da", is_ascending)]
  changes = each("abcd", "dabc")
  expect mixed(rules, [1, 1, 1, 1, 1], [2, 2, 2, 2, 2], changes, 1) == ([2, 2, 2, 1, 1], "")
}

test "1,024 tries settle 11 linked changes, and not always 12" {
  size = each(11, 12)
  all_fields = "abcdefghijklm"[..size + 1]

  // The last field can't change, so every combination of the others fails.
  running = List.filled(size + 1, 1)
  requested = List.filled(size + 1, 2)
  (values, undecided) =
    mixed([rule(all_fields, are_all_equal)], running, requested, all_fields[..size], 1024)
  expect values == running and undecided.is_empty() == (size == 11)
}
