// A mixture of running and requested values that's cheap to change and to test, however large the
// values are. It only records which changes are applied.

import ./arguments { Arguments, is_flagged }
import ./mixtures { is_same }
import ./schema { Schema }
import ./trail { Place, Suspect, Trail, is_suspect }

internal type Draft<Value: Owned + Copy + Equal> {
  // These three inputs never change.
  internal readonly schema: read Schema<Value>,
  internal readonly running: read Map<Text, Value>,
  internal readonly requested: read Map<Text, Value>,
  // Whether each field has its requested value, in the order that they were declared.
  applied: List<Bool>,
  // The mixture that this stands for.
  internal readonly values: ProofOnly<Map<Text, Value>>,
  // The switches that can still be undone.
  trail: Trail<Value>,
  arguments: Arguments<Value>,
}
  claim is_mixture(@values, @schema, @running, @requested, @applied)
  claim identical(@trail.schema, @schema) and @arguments.are_from(@schema, @running, @requested)

// Starts with no change applied.
internal fn Draft.new(
  schema: Schema<Value>,
  running: Map<Text, Value>,
  requested: Map<Text, Value>,
) -> Draft<Value> {
  proved require schema.is_covered_by(running) and schema.is_covered_by(requested)
  claim result.is_of(schema, running, requested) and result.is_blank()

  Draft {
    schema,
    running,
    requested,
    applied: List.filled(schema.fields.size, false),
    values: proof_only(running),
    trail: Trail.new(schema),
    arguments: Arguments.new(schema),
  }
}

internal fn Draft.is_applied(self, name: Str) -> Bool {
  claim is_same(@values, if result { @requested } else { @running }, name)

  @applied[@schema.index_of(name)]
}

// Applies a field's change, or takes it back if it's applied.
internal fn Draft.switch(edit self, name: Str) {
  proved require @schema.fields.has(name) and not @switched().has(name)
  claim @switches(old self, [name]) and @switched() == (old self).switched() + [name]

  index = @schema.index_of(name)
  @trail.push(index)
  @flip(index)
}

// Undoes the latest switch that hasn't been kept, and returns whether there was one.
internal fn Draft.undo(edit self) -> ignorable Bool {
  claim if (old self).switched().last() is some(name) {
    result
      and @switches(old self, [name])
      and (old self).switched() == @switched() + [name]
      and not @switched().has(name)
  } else {
    not result and @switches(old self, []) and @is_at_rest()
  }

  index = @trail.pop() else return false
  @flip(index)
  true
}

internal fn Draft.undo_all(edit self) {
  claim @switches(old self, (old self).switched()) and @is_at_rest()
  claim terminates

  spec all = @switched()
  while @undo() {
    invariant @switched().is_prefix_of(all) and @switches(old self, all[@switched().size..])
    decreases @switched().size
  }
}

// Empties the trail, and leaves the values as they are.
internal fn Draft.keep_switches(edit self) {
  claim @is_at_rest()
  claim terminates

  while @trail.pop() is not none {
    decreases @switched().size
  }
}

// Takes back every change.
internal fn Draft.reset(edit self) {
  claim @is_blank()

  @keep_switches()
  @applied.fill(false)
  @values = proof_only(@running)
}

fn Draft.flip(edit self, index: Size) {
  proved require index < @schema.fields.size
  claim @switches(old self, [@schema.fields.key_at(index)])

  name = @schema.fields.key_at(index)
  source = if @applied[index] { @running } else { @requested }
  @values = proof_only(with_value(@values, name, source))
  @applied[index] = not @applied[index]
}

// Runs the test of the constraint at this position.
internal fn Draft.holds(edit self, position: Size) -> Bool {
  // A test is never run on values that break a constraint that it relies on.
  proved require position < @schema.constraints.size and @schema.can_test(position, @values)
  claim result == @schema.constraints[position].is_met(@values)

  @arguments.line_up(@schema, @running, @requested, @applied, position)
  constraint = @schema.constraints[position]
  arguments = @arguments.values[..constraint.field_names.size]
  prove every name in constraint.field_names { @values.has(name) }

  // These are the very arguments that `is_met` gives the test.
  prove identical(arguments, constraint.field_names.map(name => @values[name])[..])
  constraint.run(arguments)
}

// Tests the suspects in turn from this place on, and returns the first that's broken.
internal fn Draft.find_broken(edit self, from: Place) -> Suspect? {
  proved require every position, constraint in @schema.constraints {
    constraint.is_met(@values) or is_suspect(@schema, @switched(), from, position)
  }

  claim if result is some(broken) {
    broken.position < @schema.constraints.size
      and not @schema.constraints[broken.position].is_met(@values)
      and broken.next.step < @switched().size
      and @schema.constraints[broken.position].field_names.has(@switched()[broken.next.step])
      and every position, constraint in @schema.constraints {
        constraint.is_met(@values)
          or position == broken.position
          or is_suspect(@schema, @switched(), broken.next, position)
      }
  } else {
    @is_valid()
  }

  claim terminates

  var place = from
  while @trail.suspect(place) is some(suspect) {
    invariant every position, constraint in @schema.constraints {
      constraint.is_met(@values) or is_suspect(@schema, @switched(), place, position)
    }

    decreases (@switched().size - place.step, (1 << 56) - place.reader)

    if not @holds(suspect.position) { return suspect }
    place = suspect.next
  }

  none
}

// Returns the names of the constraints that the values break, of those that read one field. They
// have to meet all the others. One that relies on a broken one can't be tested, and is left out.
internal fn Draft.broken_by(edit self, name: Str) -> List<Text> {
  proved require every constraint in @schema.constraints {
    constraint.is_met(@values) or constraint.field_names.has(name)
  }

  var broken = List<Text>(), left_out = Set<Size>()
  readers = @schema.fields[name].constraints
  for at, position in readers {
    invariant @schema.has_dependents_in(left_out)
    invariant every earlier in readers[..at] {
      @schema.constraints[earlier].is_met(@values) or every later, _ in @schema.constraints {
        if @schema.relies_on(later, earlier) { left_out.has(later) }
      }
    }

    if left_out.has(position) or @holds(position) { continue }
    broken.push(@schema.constraints[position].name)
    left_out.extend(@schema.dependents(position))
  }

  broken
}

// Returns a copy of the whole mixture.
internal fn Draft.to_map(self) -> Map<Text, Value> {
  claim every name: Text { is_same(result, @values, name) }

  var values = copy @running
  for index, is_applied in @applied {
    invariant every name: Text {
      is_same(
        values,
        if is_flagged(@schema, @applied[..index], name) { @requested } else { @running },
        name,
      )
    }

    name = @schema.fields.key_at(index)
    if is_applied { values[name] = @requested[name] }
  }

  values
}

// The claims are written in terms of these definitions, which nothing else calls.

internal spec fn Draft.is_of(
  self,
  schema: Schema<Value>,
  running: Map<Text, Value>,
  requested: Map<Text, Value>,
) -> Bool {
  identical(@schema, schema) and identical(@running, running) and identical(@requested, requested)
}

// A lemma about two states of one search has to be told this, as it could be given any two.
internal spec fn Draft.has_inputs_of(self, other: Draft<Value>) -> Bool {
  @is_of(other.schema, other.running, other.requested)
}

// Whether it has no switch to undo.
internal spec fn Draft.is_at_rest(self) -> Bool { @switched().is_empty() }

// Whether it also has no change applied.
internal spec fn Draft.is_blank(self) -> Bool {
  @is_at_rest() and every name: Text { is_same(@values, @running, name) }
}

internal spec fn Draft.is_valid(self) -> Bool { @schema.allows(@values) }

internal spec fn Draft.has_changes(self, changes: [Text]) -> Bool {
  mixtures.are_changes(changes, @schema, @running, @requested)
}

internal spec fn Draft.applies_some(self, changes: [Text]) -> Bool {
  mixtures.applies_some(changes, @running, @requested, @values)
}

internal spec fn Draft.applies_harmless(self, changes: [Text]) -> Bool {
  mixtures.applies_harmless(@schema, @running, @requested, changes, @values)
}

// The fields on the trail.
internal spec fn Draft.switched(self) -> [Text] { @trail.names }

// Whether this is an earlier draft, with just these fields switched.
internal spec fn Draft.switches(self, earlier: Draft<Value>, names: [Text]) -> Bool {
  every name: Text {
    if not names.has(name) {
      is_same(@values, earlier.values, name)
    } else if is_same(earlier.values, @requested, name) {
      is_same(@values, @running, name)
    } else {
      is_same(earlier.values, @running, name) and is_same(@values, @requested, name)
    }
  }
}

// Whether `values` has the requested values of the fields that are applied, and else running ones.
spec fn is_mixture<Value: Owned + Copy + Equal>(
  values: Map<Text, Value>,
  schema: Schema<Value>,
  running: Map<Text, Value>,
  requested: Map<Text, Value>,
  applied: [Bool],
) -> Bool {
  opaque
  schema.is_covered_by(running)
    and schema.is_covered_by(requested)
    and applied.size == schema.fields.size
    and every name: Text {
      is_same(values, if is_flagged(schema, applied, name) { requested } else { running }, name)
    }
}

// Gives one field its value in `source`. It never runs, but a spec function can't edit a Map.
fn with_value<Value: Owned + Copy + Equal>(
  values: Map<Text, Value>,
  name: Str,
  source: Map<Text, Value>,
) -> Map<Text, Value> {
  require values.has(name) and source.has(name)
  claim every other: Text {
    is_same(result, if other == name { source } else { values }, other)
  }

  claim never panics
  claim terminates

  var next = copy values

  // Unlike `next[name] = …`, this can't grow the Map, so it's proved to return.
  _ = replace(edit next[name], source[name])
  next
}
