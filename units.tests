import ./schema { Schema }
import ./tests/helpers { allow_all, declare }

// A field is named after its components, which are digits, so "0 2" needs 0 and 2, and "x" is
// immediate. All are pending, apart from one called "settled".
fn groups_for(fields: [Text], constraints: [List<Text>], spared: [Text]) -> List<Group> {
  var declared = Schema<Int>.new()
  for name in fields {
    components = name.words().map(word => "{word}").filter(word => word[0].is_digit())
    declare(edit declared, name, components)
  }

  for names in constraints { declared.add_constraint("link", names, allow_all) }
  pending = fields.filter(name => name != "settled").map(name => declared.fields[name])
  listed = Set.of(pending.flat_map(field => field.components).sorted())
  groups(pending, listed, spared)
}

// Returns the units of each group.
fn grouped(fields: [Text], constraints: [List<Text>], spared: [Text] = []) -> List<List<Unit>> {
  groups_for(fields, constraints, spared).map(group => group.units)
}

test "the components of one field are a unit, and units that overlap are one" {
  expect grouped([], []).is_empty()
  expect grouped(["0 2", "1", "3 4", "4 2", "5 5"], []) == [[[0, 2, 3, 4]], [[1]], [[5]]]
}

test "a constraint links units, directly or through pending fields and other units" {
  expect grouped(["0", "1", "2"], [["2", "0"]]) == [[[0], [2]], [[1]]]
  expect grouped(["0", "1", "x", "y"], [["0", "x"], ["y", "1"], ["x", "y"]]) == [[[0], [1]]]
  expect grouped(["0", "1", "1 2", "2", "3"], [["0", "1"], ["2", "3"]]) == [[[0], [1, 2], [3]]]
}

test "a field that isn't pending links nothing" {
  expect grouped(["0", "1", "settled"], [["0", "settled"], ["settled", "1"]]) == [[[0]], [[1]]]
}

test "a unit with a spared component is left out, and none of its fields links the others" {
  fields: List<Text> = ["0", "1", "1 2", "3"]
  spared: List<Text> = [each("1", "2"), "unlisted"]
  expect grouped(fields, [["0", "1"], ["1", "3"]], spared) == [[[0]], [[3]]]
  expect grouped(fields, [["1", "0", "3"]], spared) == [[[0], [3]]]
}

test "a group is independent unless something links it to a unit that's left out" {
  fields: List<Text> = ["0", "1", "2", "3", "3 4", "x", "settled"]
  links: List<List<Text>> = [["0", "3"], ["1", "x"], ["x", "3"], ["2", "settled"], ["settled", "3"]]
  expect groups_for(fields, links, []).map(group => group.is_independent) == [true, true]
  expect groups_for(fields, links, [each("3", "4")]).map(group => group.is_independent)
    == [false, false, true]
}

fn group_of(units: [Unit]) -> Group {
  Group { components: units.flat_map(unit => unit).sorted(), units }
}

test "sets are sized and ordered by their components, and never mix two groups" {
  linked = [group_of([[0, 5], [3], [4]]), group_of([[1], [2]])]
  expect List.filled_by(5, at => considered(linked, at + 1).map(set => set.components))
    == [[[1], [2], [3], [4]], [[0, 5], [1, 2], [3, 4]], [[0, 3, 5], [0, 4, 5]], [[0, 3, 4, 5]], []]
}

// Returns all that's considered in one group of units that have `width` components each.
fn all_considered(count: Size, width: Size) -> List<Candidate> {
  units = List.filled_by(count, unit => List.filled_by(width, at => Size(unit * width + at)))
  List.filled_by(count * width, at => at + 1).flat_map(size => considered([group_of(units)], size))
}

test "every set of 10 linked units is considered, and none is marked" {
  sets = all_considered(10, each(1, 2))
  expect sets.size == 1023 and not sets.any(set => set.is_marked)
}

test "of 11, it's each unit, each pair and the whole group, which is marked" {
  width = each(1, 2)
  expect all_considered(11, width).map(set => (set.components.size / width, set.is_marked))
    == List.filled(11, (1, false)) + List.filled(55, (2, false)) + [(11, true)]
}
