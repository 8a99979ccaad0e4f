// What a user declares about their settings, and whether a set of values fits that.
//
// Throughout the package, a `field` is a Field. It's known by its `name`, or by its `index` in
// Schema.fields. A `position` is where a constraint is in Schema.constraints.

// Value is what a field can hold, such as an Int, a Text or a variant of the user's own.
pub type Schema<Value: Owned + Copy + Equal> {
  internal readonly fields: Map<Text, Field>,
  internal readonly constraints: List<Constraint<Value>>,
}
  // A constraint reads only declared fields, and each of those knows of it.
  claim every position, constraint in @constraints {
    every name in constraint.field_names {
      @fields.has(name) and @fields[name].constraints.has(position)
    }
  }

  // A field knows of no other constraints.
  claim every name, field in @fields {
    every position in field.constraints {
      position < @constraints.size and @constraints[position].field_names.has(name)
    }
  }

  // A field lists its constraints in the order that they were declared.
  claim every _, field in @fields { is_rising(field.constraints) }

  // A constraint knows where its fields are.
  claim every constraint in @constraints { constraint.knows_indexes(@fields) }

internal type Field {
  // The components that have to restart for a change to take effect. An immediate field has none.
  internal readonly components: List<Text>,
  // The positions in Schema.constraints of those that read this field.
  internal readonly constraints: List<Size> = [],
}

// The test is given only the fields that are listed, so no other field can affect it.
internal type Constraint<Value: Owned + Copy + Equal> {
  internal readonly name: Text,
  internal readonly field_names: List<Text>,
  // Where each of those is in Schema.fields.
  internal readonly field_indexes: List<Size>,
  test: fn([Value]) -> Bool,
}

// A mistake in a declaration. Each case holds a field's name.
pub type SchemaError = duplicate_field(Text) | no_component(Text) | undeclared_field(Text)

SchemaError is Shown {
  fn text(self) -> Text {
    match self {
      :duplicate_field(name) => "the field {name} is declared twice"
      :no_component(name) => "the fixed field {name} has no component to restart"
      :undeclared_field(name) => "a constraint reads the field {name}, which isn't declared"
    }
  }
}

// Why a set of values was refused. It holds names and never a value, which could be a secret.
pub data Invalid { problems: List<Problem> } where not problems.is_empty()

Invalid is Shown {
  fn text(self) -> Text { @problems.map(problem => "{problem}").join("; ") }
}

// `breaks` holds a constraint's name, and the other cases hold a field's.
pub type Problem = unknown(Text) | missing(Text) | not_comparable(Text) | breaks(Text)

Problem is Shown {
  fn text(self) -> Text {
    match self {
      :unknown(name) => "there is no setting called {name}"
      :missing(name) => "the setting {name} is missing"
      :not_comparable(name) => "the setting {name} has a value, such as NaN, that can't be compared"
      :breaks(constraint) => "the settings break a constraint: {constraint}"
    }
  }
}

pub fn Schema.new() -> Schema<Value> {
  claim result.fields.is_empty() and result.constraints.is_empty()

  Schema { fields: Map(), constraints: [] }
}

// Declares a field whose changes can take effect at once.
pub fn Schema.add_immediate(edit self, name: Str) fails SchemaError {
  claim fails == (old @fields).has(name)
  claim if succeeds {
    @fields.keys() == (old @fields).keys() + [name] and @fields[name].components.is_empty()
  } else {
    identical(self, old self)
  }

  claim @extends(old self) and identical(@constraints, old @constraints)

  if @fields.has(name) { fail :duplicate_field(name) }
  @fields[name] = Field { components: [] }
}

// Declares a field that keeps its value until all of these components restart together.
pub fn Schema.add_fixed(edit self, name: Str, take components: List<Text>) fails SchemaError {
  claim fails == ((old @fields).has(name) or (old components).is_empty())
  claim if succeeds {
    @fields.keys() == (old @fields).keys() + [name] and @fields[name].components == old components
  } else {
    identical(self, old self)
  }

  claim @extends(old self) and identical(@constraints, old @constraints)

  if @fields.has(name) { fail :duplicate_field(name) }
  if components.is_empty() { fail :no_component(name) }
  @fields[name] = Field { components }
}

// Declares a constraint on fields that are already declared. `test` is given their values, in the
// order of `fields`. It can rely on each earlier constraint that reads only fields that it reads
// too. It's also tried on mixtures of old and new values that break the others, so there it should
// return false for what it can't handle, and not panic.
pub fn Schema.add_constraint(
  edit self,
  name: Str,
  take fields: List<Text>,
  take test: fn([Value]) -> Bool,
) fails SchemaError {
  claim succeeds == every field_name in old fields { (old @fields).has(field_name) }
  claim if succeeds {
    @constraints.last() is some(added)
      and identical(
        @constraints,
        old @constraints + [Constraint { ..added, name, field_names: old fields, test: old test }],
      )
  } else {
    identical(self, old self)
  }

  claim @extends(old self) and @fields.keys() == (old @fields).keys()

  for field_name in fields {
    if not @fields.has(field_name) { fail :undeclared_field(field_name) }
  }

  field_indexes = fields.map(field_name => @index_of(field_name))
  position = @constraints.size
  for field_name in fields {
    edit readers = @fields[field_name].constraints
    if readers.last() != position { readers.push(position) }
  }

  @constraints.push(Constraint { name, field_names: fields, field_indexes, test })
}

// Fails with all the problems that can be found in a whole set of values. A constraint can't be
// tested if it reads a missing field or a NaN, or relies on a broken one, and then it's left out.
pub fn Schema.validate(self, values: Map<Text, Value>) fails Invalid {
  claim succeeds == @accepts(values)
  claim if fails Invalid { problems } { @has_problems(values, problems) }

  var left_out = Set<Size>()
  var problems = @field_problems(values, edit left_out)
  prove every name, _ in @fields {
    is_usable(values, name)
      == not (problems.has(:missing(name)) or problems.has(:not_comparable(name)))
  }

  prove every name, _ in values { @fields.has(name) or problems.has(:unknown(name)) }

  spec of_fields = problems
  for position, constraint in @constraints {
    invariant every problem: Problem {
      problems.has(problem)
        == if problem is :breaks(name) {
          @breaks_before(values, name, position)
        } else {
          of_fields.has(problem)
        }
    }

    invariant problems.is_empty()
      == (@fits(values) and every at in 0..position { @constraints[at].is_met(values) })
    invariant every later, other in @constraints {
      left_out.has(later)
        == (not other.can_read(values) or any earlier in 0..position {
          @relies_on(later, earlier) and not @constraints[earlier].is_met(values)
        })
    }

    if left_out.has(position) or @holds(position, values) { continue }
    problems.push(:breaks(constraint.name))
    left_out.extend(@dependents(position))
  }

  if not problems.is_empty() { fail Invalid { problems } }
}

// Lists the unknown, NaN and missing fields, and leaves out the constraints that read them.
fn Schema.field_problems(
  self,
  values: Map<Text, Value>,
  edit left_out: Set<Size>,
) -> List<Problem> {
  proved require left_out.is_empty()
  claim @leaves_out(left_out, result)
  claim every problem: Problem {
    result.has(problem) == (problem is not :breaks(_) and @has_problem(values, problem))
  }

  var problems = List<Problem>()
  for name, value in values {
    invariant every problem: Problem {
      problems.has(problem)
        == (problem is :unknown(given) | :not_comparable(given)
          and not _rest.has(given)
          and @has_problem(values, problem))
    }

    invariant @leaves_out(left_out, problems)

    if not @fields.has(name) {
      problems.push(:unknown(name))
    } else if value != value {
      // Such a value would always look changed, so a restart could never clear it.
      problems.push(:not_comparable(name))
      left_out.extend(@fields[name].constraints)
    }
  }

  // If each value is for a field, and there are as many values as fields, then none is missing.
  prove if problems.is_empty() and values.size == @fields.size { @is_covered_by(values) } by {
    prove every name, _ in values { @fields.has(name) or problems.has(:unknown(name)) }
    pigeonhole(values.keys(), name => name, @fields.keys())
  }

  if not problems.is_empty() or values.size != @fields.size {
    for name, field in @fields {
      invariant every problem: Problem {
        problems.has(problem)
          == (@has_problem(values, problem)
            and problem is not :breaks(_)
            and not (problem is :missing(later) and _rest.has(later)))
      }

      invariant @leaves_out(left_out, problems)

      if values.has(name) { continue }
      problems.push(:missing(name))
      left_out.extend(field.constraints)
    }
  }

  problems
}

// Returns the constraints that rely on the one at this position.
internal fn Schema.dependents(self, position: Size) -> List<Size> {
  claim every later, _ in @constraints { result.has(later) == @relies_on(later, position) }

  // They read all of its fields, so it's enough to look at the field that has the fewest readers.
  // If it reads no field, then every later constraint relies on it.
  names = @constraints[position].field_names
  rarest = names.min_by(name => @fields[name].constraints.size)
    else return List.filled_by(@constraints.size - position - 1, at => Size(position + 1 + at))

  prove names.has(rarest)
  @fields[rarest].constraints.filter(later => later > position and @reads_all(later, names))
}

fn Schema.reads_all(self, position: Size, names: [Text]) -> Bool {
  claim if position < @constraints.size {
    result == every name in names { @constraints[position].field_names.has(name) }
  }

  names.all(name => @fields[name].is_read_by(position))
}

// Returns the positions of the constraints that read any of these fields, in rising order.
internal fn Schema.readers_of(self, names: [Text]) -> List<Size> {
  claim @is_safe_order(result)
  claim every position in result { position < @constraints.size }
  claim every position, constraint in @constraints {
    every name in constraint.field_names { not names.has(name) or result.has(position) }
  }

  var readers = Set<Size>()
  for at, name in names {
    invariant every position in readers { position < @constraints.size }
    invariant every position, constraint in @constraints {
      every other in constraint.field_names { not names[..at].has(other) or readers.has(position) }
    }

    readers.extend(@fields[name].constraints)
  }

  readers.into_list().sorted()
}

// Returns these fields, and the free ones that constraints link to them, directly or through other
// free ones. They're in the order that they were declared.
internal fn Schema.linked_to(self, names: [Text], is_free: fn(Str) -> Bool) -> List<Text> {
  claim result.all_distinct(name => name)
  claim every name in result { names.has(name) or is_free(name) }

  var linked = Set.of(names), followed = Set<Size>(), done = 0
  while done < linked.size {
    invariant every name in linked { names.has(name) or is_free(name) }

    readers = @fields[linked.key_at(done)].constraints
    done += 1
    for position in readers {
      invariant every name in linked { names.has(name) or is_free(name) }

      if not followed.add(position) { continue }
      for name in @constraints[position].field_names {
        invariant every other in linked { names.has(other) or is_free(other) }

        if is_free(name) { linked.add(name) }
      }
    }
  }

  @in_declared_order(linked)
}

// Lists some of the fields in the order that they were declared.
internal fn Schema.in_declared_order(self, names: Set<Text>) -> List<Text> {
  claim result.size == names.size and every name: Text { result.has(name) == names.has(name) }
  claim result.all_distinct(name => name)

  names.keys().sorted_by(name => @index_of(name))
}

internal fn Schema.index_of(self, name: Str) -> Size {
  @fields.position(name) else panic("it isn't a field")
}

internal fn Field.is_read_by(self, position: Size) -> Bool {
  claim if is_rising(@constraints) { result == @constraints.has(position) }

  @constraints.get(@constraints.partition_point(reader => reader < position)) == position
}

// Whether the field may take a new value while these components restart.
internal fn Field.can_change(self, restarting: [Text]) -> Bool {
  @components.all(component => restarting.has(component))
}

internal fn Field.needs_any(self, components: [Text]) -> Bool {
  @components.any(component => components.has(component))
}

// Runs the test of the constraint at this position.
fn Schema.holds(self, position: Size, values: Map<Text, Value>) -> Bool {
  // A test is never run on values that break a constraint that it relies on.
  proved require @can_test(position, values)
  claim position < @constraints.size and result == @constraints[position].is_met(values)

  constraint = @constraints[position]
  constraint.run(constraint.field_names.map(name => values[name]))
}

// This is the only call of a user's test, so that claims can say when one runs.
internal fn Constraint.run(self, arguments: [Value]) -> Bool { @test(arguments) }

// The claims are written in terms of these definitions, which are never compiled.

// Whether the user's test returns true for these values, as opposed to false or a panic.
internal spec fn Constraint.is_met(self, values: Map<Text, Value>) -> Bool {
  if not every name in @field_names { values.has(name) } { return false }
  arguments = @field_names.map(name => values[name])
  @run(arguments) returns _ and @run(arguments)
}

spec fn Constraint.knows_indexes(self, declared: Map<Text, Field>) -> Bool {
  @field_indexes.size == @field_names.size
    and every at, name in @field_names { declared.position(name) == @field_indexes[at] }
}

// Whether one constraint comes after another, and reads every field that the other does.
internal spec fn Schema.relies_on(self, later: Int, earlier: Int) -> Bool {
  0 <= earlier < later < @constraints.size and every name in @constraints[earlier].field_names {
    @constraints[later].field_names.has(name)
  }
}

// Whether the values meet every constraint that the one at this position relies on.
internal spec fn Schema.can_test(self, position: Int, values: Map<Text, Value>) -> Bool {
  every earlier, constraint in @constraints {
    if @relies_on(position, earlier) { constraint.is_met(values) }
  }
}

// Whether none of the constraints at these positions is listed before one that it relies on.
internal spec fn Schema.is_safe_order(self, positions: [Size]) -> Bool {
  every later in 0..positions.size {
    every at in 0..later { not @relies_on(positions[at], positions[later]) }
  }
}

// Whether a set of positions has every constraint that relies on one of them.
internal spec fn Schema.has_dependents_in(self, positions: Set<Size>) -> Bool {
  every earlier in positions {
    every later, _ in @constraints {
      if @relies_on(later, earlier) { positions.has(later) }
    }
  }
}

spec fn is_rising(positions: [Size]) -> Bool {
  every later in 0..positions.size {
    every at in 0..later { positions[at] < positions[later] }
  }
}

// Whether the values satisfy every constraint.
pub spec fn Schema.allows(self, values: Map<Text, Value>) -> Bool {
  every constraint in @constraints { constraint.is_met(values) }
}

// Whether there's a value for every field.
internal spec fn Schema.is_covered_by(self, values: Map<Text, Value>) -> Bool {
  every name, _ in @fields { values.has(name) }
}

// Whether the values are for exactly the declared fields, and none is a NaN.
pub spec fn Schema.fits(self, values: Map<Text, Value>) -> Bool {
  (every name, value in values { @fields.has(name) and value == value }) and @is_covered_by(values)
}

// Whether the values would be a valid request.
pub spec fn Schema.accepts(self, values: Map<Text, Value>) -> Bool {
  @fits(values) and @allows(values)
}

// Whether these are all of the problems that can be found in the values, and there's at least one.
pub spec fn Schema.has_problems(self, values: Map<Text, Value>, problems: [Problem]) -> Bool {
  not problems.is_empty()
    and every problem: Problem { problems.has(problem) == @has_problem(values, problem) }
}

// Whether a problem is real, and can be found without running a test that mustn't be run.
pub spec fn Schema.has_problem(self, values: Map<Text, Value>, problem: Problem) -> Bool {
  match problem {
    :unknown(name) => values.has(name) and not @fields.has(name)
    :missing(name) => @fields.has(name) and not values.has(name)
    :not_comparable(name) => @fields.has(name) and values.has(name) and not is_usable(values, name)
    :breaks(name) => @breaks_before(values, name, @constraints.size)
  }
}

// Whether a constraint that comes before position `end` has this name, can be tested and is broken.
spec fn Schema.breaks_before(self, values: Map<Text, Value>, name: Str, end: Int) -> Bool {
  any position, constraint in @constraints {
    position < end
      and constraint.name == name
      and constraint.can_read(values)
      and @can_test(position, values)
      and not constraint.is_met(values)
  }
}

// Whether there's a value of this name, and it isn't a NaN.
spec fn is_usable<Value: Owned + Copy + Equal>(values: Map<Text, Value>, name: Str) -> Bool {
  values.get(name) is some(value) and value == value
}

spec fn Constraint.can_read(self, values: Map<Text, Value>) -> Bool {
  every name in @field_names { is_usable(values, name) }
}

// Whether a set has just the constraints that read a field that's listed as missing or as a NaN.
spec fn Schema.leaves_out(self, positions: Set<Size>, problems: [Problem]) -> Bool {
  every position, constraint in @constraints {
    positions.has(position) == any name in constraint.field_names {
      problems.has(:missing(name)) or problems.has(:not_comparable(name))
    }
  }
}

// Whether a field is immediate, or else all of its components are among those that restart.
pub spec fn Schema.is_free(self, name: Str, restarting: [Text]) -> Bool {
  @fields.get(name) is some(field)
    and every component in field.components { restarting.has(component) }
}

// Whether one field was declared before another.
pub spec fn Schema.precedes(self, first: Str, second: Str) -> Bool {
  @fields.position(first) is some(a) and @fields.position(second) is some(b) and a < b
}

// Whether these fields are listed once each, in the order that they were declared.
pub spec fn Schema.orders(self, names: [Text]) -> Bool {
  every later in 0..names.size {
    every at in 0..later { @precedes(names[at], names[later]) }
  }
}

// The fields that differ between two sets of values, and are free while these components restart.
pub spec fn Schema.changes_between(
  self,
  before: Map<Text, Value>,
  after: Map<Text, Value>,
  restarting: [Text],
) -> [Text] {
  @fields.keys().filter(name => @is_free(name, restarting) and before.get(name) != after.get(name))
}

// Whether no constraint links a field in the group to one of the changes that's outside it.
pub spec fn Schema.separates(self, group: [Text], changes: [Text]) -> Bool {
  every constraint in @constraints {
    every inside in constraint.field_names {
      every other in constraint.field_names {
        if group.has(inside) and changes.has(other) { group.has(other) }
      }
    }
  }
}

// Whether no constraint reads more than two of the group's fields.
pub spec fn Schema.links_only_pairs(self, group: [Text]) -> Bool {
  every constraint in @constraints {
    every a in constraint.field_names {
      every b in constraint.field_names {
        every c in constraint.field_names {
          if group.has(a) and group.has(b) and group.has(c) { a == b or b == c or a == c }
        }
      }
    }
  }
}

// Whether all of an earlier schema's declarations still stand.
pub spec fn Schema.extends(self, earlier: Schema<Value>) -> Bool {
  (every name, field in earlier.fields {
    @fields.has(name) and @fields[name].components == field.components
  })
    and earlier.constraints.size <= @constraints.size
    and identical(@constraints[..earlier.constraints.size], earlier.constraints[..])
}
