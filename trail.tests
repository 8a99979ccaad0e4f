import random

fn allow_all(_values: [Int]) -> Bool { true }

fn Trail.suspects(self) -> List<Size> {
  var positions = List<Size>(), place = Place {}
  while @suspect(place) is some(suspect) {
    positions.push(suspect.position)
    place = suspect.next
  }

  positions
}

// Each field moves its readers to the end of the list.
fn model_suspects(constraints: [List<Size>], switched: [Size]) -> List<Size> {
  positions = List.filled_by(constraints.size, position => Size(position))
  var suspects = List<Size>()
  for field in switched {
    readers = positions.filter(position => constraints[position].has(field))
    suspects = suspects.filter(position => not readers.has(position)) + readers
  }

  suspects
}

test "each suspect comes once, with the last of its fields that was switched" (seed: Int) {
  var rng = random.new(seed), schema = Schema<Int>.new()
  for field in 0..8 { schema.add_immediate("{field}") }
  constraints = List.filled_by(6, _ => List.filled_by(rng.below(5), _ => Size(rng.below(8))))
  for fields in constraints {
    schema.add_constraint("any", fields.map(field => "{field}"), allow_all)
  }

  var trail = Trail.new(schema), switched = List<Size>()
  for _ in 0..30 {
    field = Size(rng.below(8))
    if switched.has(field) {
      expect trail.pop() == switched.pop()
    } else {
      trail.push(field)
      switched.push(field)
    }

    expect trail.suspects() == model_suspects(constraints, switched)
  }
}
