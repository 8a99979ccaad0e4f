import random
import ./tests/helpers { allow_all }

fn Trail.suspects(self) -> List<Size> {
  var positions = List<Size>(), place = Place {}
  while @suspect(place) is some(suspect) {
    positions.push(suspect.position)
    place = suspect.next
  }

  positions
}

// Each field moves its readers to the end of the list.
fn model_suspects(constraints: [List<Size>], switched: [Size]) -> List<Size> {
  positions = List.filled_by(constraints.size, position => Size(position))
  var suspects = List<Size>()
  for index in switched {
    readers = positions.filter(position => constraints[position].has(index))
    suspects = suspects.filter(position => not readers.has(position)) + readers
  }

  suspects
}

test "each suspect comes once, with the last of its fields that was switched" (seed: Int) {
  var rng = random.new(seed), schema = Schema<Int>.new()
  for index in 0..8 { schema.add_immediate("{index}") }
  constraints = List.filled_by(6, _ => List.filled_by(rng.below(5), _ => Size(rng.below(8))))
  for indexes in constraints {
    schema.add_constraint("any", indexes.map(index => "{index}"), allow_all)
  }

  var trail = Trail.new(schema), switched = List<Size>()
  for _ in 0..30 {
    index = Size(rng.below(8))
    if switched.has(index) {
      expect trail.pop() == switched.pop()
    } else {
      trail.push(index)
      switched.push(index)
    }

    expect trail.suspects() == model_suspects(constraints, switched)
  }
}
