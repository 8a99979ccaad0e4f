// A mixture of running and requested values that's cheap to change and to test, however large the
// values are.
//
// It only records which changes are applied. A test needs its arguments side by side, so a value is
// copied when a test first needs it, and that copy is then lent to each later test.

import ./schema { Schema }
import ./trail { Place, Suspect, Trail }

internal type Draft<Value: Owned + Copy + Equal> {
  schema: read Schema<Value>,
  running: read Map<Text, Value>,
  requested: read Map<Text, Value>,
  // The mixture that this stands for.
  internal readonly values: ProofOnly<Map<Text, Value>>,
  // There's one for each field, in the order that they were declared.
  slots: List<Slot<Value>>,
  // The switches that can still be undone.
  trail: Trail<Value>,
}

type Slot<Value: Owned + Copy + Equal> {
  is_applied: Bool = false,
  // Copies of the field's value. It takes more than one if a constraint lists the field twice.
  copies: List<Value> = [],
  // Copies of the value that it would have if it were switched.
  other_copies: List<Value> = [],
}

// Starts with no change applied.
internal fn Draft.new(
  schema: Schema<Value>,
  running: Map<Text, Value>,
  requested: Map<Text, Value>,
) -> Draft<Value> {
  slots = List.filled(schema.fields.size, Slot<Value> {})
  Draft { schema, running, requested, values: proof_only(running), slots, trail: Trail.new(schema) }
}

internal fn Draft.is_applied(self, name: Str) -> Bool {
  @slots[@schema.position_of(name)].is_applied
}

// Applies a field's change, or takes it back if it's applied.
internal fn Draft.switch(edit self, name: Str) {
  field = @schema.position_of(name)
  @trail.push(field)
  @flip(field)
}

// Undoes the latest switch that hasn't been kept, and returns whether there was one.
internal fn Draft.undo(edit self) -> ignorable Bool {
  field = @trail.pop() else return false
  @flip(field)
  true
}

internal fn Draft.keep_switches(edit self) {
  while @trail.pop() is not none {}
}

fn Draft.flip(edit self, field: Size) {
  edit slot = @slots[field]
  slot.is_applied = not slot.is_applied
  swap(edit slot.copies, edit slot.other_copies)
  @values = proof_only(
    with_value(
      @values,
      @schema.fields.key_at(field),
      if slot.is_applied { @requested } else { @running },
    )
  )
}

// Runs the test of the constraint at this position.
internal fn Draft.holds(edit self, position: Size) -> Bool {
  // A test is never run on values that break a constraint that it relies on.
  proved require @schema.can_test(position, @values)

  constraint = @schema.constraints[position]
  var arguments = List<Value>()
  arguments.reserve(constraint.positions.size)
  for at, field in constraint.positions {
    edit slot = @slots[field]
    source = if slot.is_applied { @requested } else { @running }
    arguments.push(slot.copies.pop() else source[constraint.fields[at]])
  }

  is_met = constraint.run(arguments)
  for at, argument in take arguments { @slots[constraint.positions[at]].copies.push(argument) }
  is_met
}

// Tests the suspects in turn from this place on, and returns the first that's broken.
internal fn Draft.find_broken(edit self, from: Place) -> Suspect? {
  var place = from
  while @trail.suspect(place) is some(suspect) {
    if not @holds(suspect.position) { return suspect }
    place = suspect.next
  }

  none
}

// Returns the names of the constraints that the values break, of those that read one field. They
// have to meet all the others. One that relies on a broken one can't be tested, and is left out.
internal fn Draft.broken_by(edit self, name: Str) -> List<Text> {
  proved require every constraint in @schema.constraints {
    constraint.is_met(@values) or constraint.fields.has(name)
  }

  var broken = List<Text>(), left_out = Set<Size>()
  readers = @schema.fields[name].constraints
  for at, position in readers {
    invariant @schema.has_dependents_in(left_out)
    invariant every earlier in readers[..at] {
      @schema.constraints[earlier].is_met(@values) or every later, _ in @schema.constraints {
        if @schema.relies_on(later, earlier) { left_out.has(later) }
      }
    }

    if left_out.has(position) or @holds(position) { continue }
    broken.push(@schema.constraints[position].name)
    left_out.extend(@schema.dependents(position))
  }

  broken
}

// Returns a copy of the whole mixture.
internal fn Draft.to_map(self) -> Map<Text, Value> {
  var values = copy @running
  for field, slot in @slots {
    name = @schema.fields.key_at(field)
    if slot.is_applied { values[name] = @requested[name] }
  }

  values
}

internal spec fn Draft.switched(self) -> [Text] { @trail.names }

fn with_value<Value: Owned + Copy + Equal>(
  values: Map<Text, Value>,
  name: Str,
  source: Map<Text, Value>,
) -> Map<Text, Value> {
  var next = copy values
  next[name] = source[name]
  next
}
