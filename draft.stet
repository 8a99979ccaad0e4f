// A mixture of running and requested values that's cheap to change and to test, however large the
// values are.
// It only records which changes are applied.

import ./arguments { Arguments }
import ./schema { Schema }
import ./trail { Place, Suspect, Trail }

internal type Draft<Value: Owned + Copy + Equal> {
  schema: read Schema<Value>,
  running: read Map<Text, Value>,
  requested: read Map<Text, Value>,
  // The mixture that this stands for.
  internal readonly values: ProofOnly<Map<Text, Value>>,
  // Whether each field has its requested value, in the order that they were declared.
  applied: List<Bool>,
  // The switches that can still be undone.
  trail: Trail<Value>,
  arguments: Arguments<Value>,
}

// Starts with no change applied.
internal fn Draft.new(
  schema: Schema<Value>,
  running: Map<Text, Value>,
  requested: Map<Text, Value>,
) -> Draft<Value> {
  Draft {
    schema,
    running,
    requested,
    values: proof_only(running),
    applied: List.filled(schema.fields.size, false),
    trail: Trail.new(schema),
    arguments: Arguments.new(schema),
  }
}

internal fn Draft.is_applied(self, name: Str) -> Bool { @applied[@schema.position_of(name)] }

// Applies a field's change, or takes it back if it's applied.
internal fn Draft.switch(edit self, name: Str) {
  field = @schema.position_of(name)
  @trail.push(field)
  @flip(field)
}

// Undoes the latest switch that hasn't been kept, and returns whether there was one.
internal fn Draft.undo(edit self) -> ignorable Bool {
  field = @trail.pop() else return false
  @flip(field)
  true
}

internal fn Draft.keep_switches(edit self) {
  while @trail.pop() is not none {}
}

fn Draft.flip(edit self, field: Size) {
  @applied[field] = not @applied[field]
  @values = proof_only(
    with_value(
      @values,
      @schema.fields.key_at(field),
      if @applied[field] { @requested } else { @running },
    )
  )
}

// Runs the test of the constraint at this position.
internal fn Draft.holds(edit self, position: Size) -> Bool {
  // A test is never run on values that break a constraint that it relies on.
  proved require @schema.can_test(position, @values)

  @arguments.run(@schema.constraints[position], @running, @requested, @applied)
}

// Tests the suspects in turn from this place on, and returns the first that's broken.
internal fn Draft.find_broken(edit self, from: Place) -> Suspect? {
  var place = from
  while @trail.suspect(place) is some(suspect) {
    if not @holds(suspect.position) { return suspect }
    place = suspect.next
  }

  none
}

// Returns the names of the constraints that the values break, of those that read one field. They
// have to meet all the others. One that relies on a broken one can't be tested, and is left out.
internal fn Draft.broken_by(edit self, name: Str) -> List<Text> {
  proved require every constraint in @schema.constraints {
    constraint.is_met(@values) or constraint.fields.has(name)
  }

  var broken = List<Text>(), left_out = Set<Size>()
  readers = @schema.fields[name].constraints
  for at, position in readers {
    invariant @schema.has_dependents_in(left_out)
    invariant every earlier in readers[..at] {
      @schema.constraints[earlier].is_met(@values) or every later, _ in @schema.constraints {
        if @schema.relies_on(later, earlier) { left_out.has(later) }
      }
    }

    if left_out.has(position) or @holds(position) { continue }
    broken.push(@schema.constraints[position].name)
    left_out.extend(@schema.dependents(position))
  }

  broken
}

// Returns a copy of the whole mixture.
internal fn Draft.to_map(self) -> Map<Text, Value> {
  var values = copy @running
  for field, is_applied in @applied {
    name = @schema.fields.key_at(field)
    if is_applied { values[name] = @requested[name] }
  }

  values
}

internal spec fn Draft.switched(self) -> [Text] { @trail.names }

fn with_value<Value: Owned + Copy + Equal>(
  values: Map<Text, Value>,
  name: Str,
  source: Map<Text, Value>,
) -> Map<Text, Value> {
  var next = copy values
  next[name] = source[name]
  next
}
