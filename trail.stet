// The changes that a search has switched, and the order in which to test the constraints that read
// them, which are the suspects.
//
// The first field's readers come first, then the second's, and so on. A constraint that reads
// several of the fields waits for the last of those, as it may rely on that one's other readers.
// The suspects are never listed, so a try costs nothing for those that it doesn't come to.

import ./schema { Schema }

internal type Trail<Value: Owned + Copy + Equal> {
  schema: read Schema<Value>,
  // The fields' positions, in the order that they were switched.
  fields: List<Size> = [],
  // For each field in the schema, how long the trail is up to and including it, or else 0.
  depths: List<Size>,
  internal readonly names: ProofOnly<List<Text>> = proof_only([]),
}

// A place in the order of suspects: a field of the trail, and one of its readers.
internal data Place { step: Size = 0, reader: Size = 0 }

// A constraint's position, and the place that follows its own.
internal data Suspect { position: Size, next: Place }

internal fn Trail.new(schema: Schema<Value>) -> Trail<Value> {
  Trail { schema, depths: List.filled(schema.fields.size, 0) }
}

internal fn Trail.push(edit self, field: Size) {
  @fields.push(field)
  @depths[field] = @fields.size
  @names = proof_only(@names + [@schema.fields.key_at(field)])
}

internal fn Trail.pop(edit self) -> Size? {
  field = try @fields.pop()
  @depths[field] = 0
  @names = proof_only(@names[..@fields.size])
  field
}

// Returns the first suspect from this place on.
internal fn Trail.suspect(self, from: Place) -> Suspect? {
  for step in from.step..@fields.size {
    readers = @schema.fields.value_at(@fields[step]).constraints
    first = if step == from.step { from.reader } else { 0 }
    for reader in first..readers.size {
      position = readers[reader]
      if @reads_after(position, step) { continue }
      return Suspect { position, next: Place { step, reader: reader + 1 } }
    }
  }

  none
}

// Whether a constraint reads a field that comes after this step. Either list may be very long.
fn Trail.reads_after(self, position: Size, step: Size) -> Bool {
  later = @fields[step + 1..]
  read_fields = @schema.constraints[position].positions
  if later.size < read_fields.size {
    later.any(field => @schema.fields.value_at(field).is_read_by(position))
  } else {
    read_fields.any(field => @depths[field] > step + 1)
  }
}
