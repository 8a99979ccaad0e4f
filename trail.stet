// The changes that a search has switched, and the order in which to test the constraints that read
// them, which are the suspects.
//
// The first field's readers come first, then the second's, and so on. A constraint that reads
// several of the fields waits for the last of those, as it may rely on that one's other readers.
// The suspects are never listed, so a try costs nothing for those that it doesn't come to.

import ./schema { Schema }

internal type Trail<Value: Owned + Copy + Equal> {
  internal readonly schema: read Schema<Value>,
  // The fields' indexes, in the order that they were switched.
  indexes: List<Size> = [],
  // For each field in the schema, how long the trail is up to and including it, or else 0.
  depths: List<Size>,
  internal readonly names: ProofOnly<List<Text>> = proof_only([]),
}
  claim are_in_step(@schema, @indexes, @depths, @names)

// A place in the order of suspects: a field of the trail, and one of its readers.
internal data Place { step: Size = 0, reader: Size = 0 }

// A constraint's position, and the place that follows its own.
internal data Suspect { position: Size, next: Place }

internal fn Trail.new(schema: Schema<Value>) -> Trail<Value> {
  claim identical(result.schema, schema) and result.names.is_empty()

  Trail { schema, depths: List.filled(schema.fields.size, 0) }
}

internal fn Trail.push(edit self, index: Size) {
  proved require index < @schema.fields.size and not @names.has(@schema.fields.key_at(index))
  claim @names == old @names + [@schema.fields.key_at(index)]

  @indexes.push(index)
  @depths[index] = @indexes.size
  @names = proof_only(@names + [@schema.fields.key_at(index)])
}

internal fn Trail.pop(edit self) -> Size? {
  claim if result is some(index) {
    index < @schema.fields.size
      and old @names == @names + [@schema.fields.key_at(index)]
      and not @names.has(@schema.fields.key_at(index))
  } else {
    (old @names).is_empty() and @names.is_empty()
  }

  index = try @indexes.pop()
  @depths[index] = 0
  @names = proof_only(@names[..@indexes.size])
  index
}

// Returns the first suspect from this place on.
internal fn Trail.suspect(self, from: Place) -> Suspect? {
  claim if result is some(found) {
    found.position < @schema.constraints.size
      and found.next.step < @names.size
      and @schema.constraints[found.position].field_names.has(@names[found.next.step])
      and (from.step < found.next.step
        or (from.step == found.next.step and from.reader < found.next.reader))
  }

  // It skips no suspect, and none that's left is one that this one relies on.
  claim every position, _ in @schema.constraints {
    not is_suspect(@schema, @names, from, position)
      or (result is some(found)
        and not @schema.relies_on(found.position, position)
        and (position == found.position or is_suspect(@schema, @names, found.next, position)))
  }

  for step in from.step..@indexes.size {
    invariant every position, _ in @schema.constraints {
      if is_suspect(@schema, @names, from, position) {
        is_suspect(@schema, @names, if step == from.step { from } else { Place { step } }, position)
      }
    }

    readers = @schema.fields.value_at(@indexes[step]).constraints
    first = if step == from.step { from.reader } else { 0 }
    prove identical(readers, @schema.fields[@names[step]].constraints)
    for reader in first..readers.size {
      invariant every position, _ in @schema.constraints {
        if is_suspect(@schema, @names, from, position) {
          is_suspect(@schema, @names, Place { step, reader }, position)
        }
      }

      position = readers[reader]
      if @reads_after(position, step) { continue }
      return Suspect { position, next: Place { step, reader: reader + 1 } }
    }
  }

  none
}

// Whether a constraint reads a field that comes after this step. Either list may be very long.
fn Trail.reads_after(self, position: Size, step: Size) -> Bool {
  proved require position < @schema.constraints.size and step < @names.size
  claim result
    == any at in step + 1..@names.size { @schema.constraints[position].field_names.has(@names[at]) }

  later = @indexes[step + 1..]
  field_indexes = @schema.constraints[position].field_indexes
  if later.size < field_indexes.size {
    later.any(index => @schema.fields.value_at(index).is_read_by(position))
  } else {
    field_indexes.any(index => @depths[index] > step + 1)
  }
}

// The claims are written in terms of these definitions, which are never compiled.

// Whether a trail's lists all say the same thing.
spec fn are_in_step<Value: Owned + Copy + Equal>(
  schema: Schema<Value>,
  indexes: [Size],
  depths: [Size],
  names: [Text],
) -> Bool {
  opaque
  depths.size == schema.fields.size
    and names.size == indexes.size
    and (every step, index in indexes {
      index < depths.size
        and depths[index] == step + 1
        and schema.fields.position(names[step]) == index
    })
    and every index, depth in depths {
      depth == 0 or (depth <= indexes.size and indexes[depth - 1] == index)
    }
}

// Whether a constraint is listed as a reader of one of the switched fields, from this place on.
internal spec fn is_suspect<Value: Owned + Copy + Equal>(
  schema: Schema<Value>,
  switched: [Text],
  from: Place,
  position: Int,
) -> Bool {
  opaque
  0 <= position < schema.constraints.size and any step, name in switched {
    schema.constraints[position].field_names.has(name)
      and (step > from.step
        or (step == from.step
          and schema.fields[name].constraints.get(from.reader) is some(first)
          and first <= position))
  }
}
