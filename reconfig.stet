// Splits a new configuration into changes that can take effect now and changes that must wait for a
// restart, and keeps the running mixture valid.
//
// Declare the fields and constraints in a Schema, make a Settings from it, and call `request` on
// each reload. The package only decides: applying values and restarting are left to its caller.

pub module

import ./mixing
import ./schema as declared

pub type Schema<Value: Owned + Copy + Equal> = declared.Schema<Value>
pub type SchemaError = declared.SchemaError
pub type Invalid = declared.Invalid
pub type SearchLimit = mixing.SearchLimit

// Enough to try every combination of 11 changes.
pub const default_search_limit = 1024

pub type Settings<Value: Owned + Copy + Equal> {
  schema: Schema<Value>,
  search_limit: SearchLimit,
  pub readonly running: Map<Text, Value>,
  // The last request that was accepted.
  pub readonly requested: Map<Text, Value>,
  // The requested values that aren't running yet, in the order that their fields were declared.
  pub readonly pending: Map<Text, Pending<Value>>,
}

pub data Pending<Value: Owned + Copy + Equal> { value: Value, reason: Reason }

// Why a change is waiting.
pub type Reason =
  // The field is fixed until these components restart together.
  | needs_restart(List<Text>)
  // By itself the change would break these constraints, and no other changes make it valid.
  | clashes(List<Text>)
  // By itself the change would break these constraints, and the search for other changes that make
  // it valid reached `search_limit`.
  | undecided(List<Text>)

// What the caller should do after a request or a restart.
pub data Plan<Value: Owned + Copy + Equal> {
  // The settings to run from now on.
  running: Map<Text, Value>,
  // The fields whose running values have just changed. Apply them together, since some of them may
  // not be valid without the others.
  changed: List<Text>,
  pending: Map<Text, Pending<Value>>,
  // The components whose restart would let all that's pending take effect.
  restarts: List<Text>,
}

// Starts from the values that the server is running. `search_limit` is how many combinations to try
// for each change that clashes.
pub fn Settings.new(
  take schema: Schema<Value>,
  take running: Map<Text, Value>,
  search_limit: SearchLimit = default_search_limit,
) -> Settings<Value> fails Invalid {
  schema.validate(running)
  Settings { schema, search_limit, running, requested: running, pending: Map() }
}

// Asks for a whole new set of values, in place of the last request. If it isn't valid, nothing
// changes.
pub fn Settings.request(edit self, take values: Map<Text, Value>) -> Plan<Value> fails Invalid {
  @schema.validate(values)
  @advance(values, Set())
}

// Records that these components restart together, and returns the settings to start them with. A
// change goes on waiting if it also needs another component, or clashes with a change that does.
pub fn Settings.restart(edit self, components: [Text]) -> Plan<Value> {
  @advance(@requested, Set.of(components))
}

// Records a restart of every component, after which the last accepted request is running.
pub fn Settings.restart_all(edit self) -> Plan<Value> {
  changed = @pending.keys()
  @running = @requested
  @pending.clear()
  @plan(changed)
}

// Returns each component that a pending change to a fixed field is waiting for, once.
pub fn Settings.restarts(self) -> List<Text> {
  var components = Set<Text>()
  for name, _ in @pending { components.extend(@schema.fields[name].components) }
  components.into_list()
}

// Moves as close to a valid request as is possible while only the given components restart.
fn Settings.advance(
  edit self,
  take requested: Map<Text, Value>,
  restarting: Set<Text>,
) -> Plan<Value> {
  changes = differences(@schema, @running, requested)
    .filter(name => @schema.fields[name].can_change(restarting))
  mixture = mixing.mix(@schema, @running, requested, changes, @search_limit)
  pending = remainder(@schema, mixture, requested, restarting)
  changed = differences(@schema, @running, mixture.values)

  // The user's tests have all run by now, so a panic in one can't leave this half changed.
  @running = mixture.values
  @requested = requested
  @pending = pending
  @plan(changed)
}

fn Settings.plan(self, take changed: List<Text>) -> Plan<Value> {
  Plan { running: @running, changed, pending: @pending, restarts: @restarts() }
}

// Returns the fields that have different values, in the order that they were declared.
fn differences<Value: Owned + Copy + Equal>(
  schema: Schema<Value>,
  before: Map<Text, Value>,
  after: Map<Text, Value>,
) -> List<Text> {
  schema.fields.keys().filter(name => before[name] != after[name])
}

// Returns the requested values that the mixture leaves out, each with its reason.
fn remainder<Value: Owned + Copy + Equal>(
  schema: Schema<Value>,
  mixture: mixing.Mixture<Value>,
  requested: Map<Text, Value>,
  restarting: Set<Text>,
) -> Map<Text, Pending<Value>> {
  var pending = Map<Text, Pending<Value>>()
  for name in differences(schema, mixture.values, requested) {
    value = requested[name]
    field = schema.fields[name]
    reason: Reason = if not field.can_change(restarting) {
      :needs_restart(field.components)
    } else if mixture.undecided.has(name) {
      :undecided(schema.broken_by(mixture.values, name, value))
    } else {
      :clashes(schema.broken_by(mixture.values, name, value))
    }

    pending[name] = Pending { value, reason }
  }

  pending
}
