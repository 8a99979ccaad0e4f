// Splits a new configuration into changes that can take effect now and changes that must wait for a
// restart, and keeps the running mixture valid.
//
// Declare the fields and constraints in a Schema, make a Settings from it, and call `request` on
// each reload. The package only decides: applying values and restarting are left to its caller.

pub module

part readiness, scheduling, proofs/scheduling, proofs/settings

import graph { UnionFind }
import ./draft { Draft }
import ./mixing
import ./mixtures { Mixture, is_same }
import ./schema as declared { Constraint }
import ./search { Search }
import ./units

pub type Schema<Value: Owned + Copy + Equal> = declared.Schema<Value>
pub type SchemaError = declared.SchemaError
pub type Invalid = declared.Invalid
pub type Problem = declared.Problem
pub type SearchLimit = search.SearchLimit

// No call runs a test on values that break a constraint that it relies on, since that has to be
// proved wherever Schema.holds or Draft.holds is called.
claim never uses Constraint.run except [declared.Schema.holds, Draft.holds]

// Enough to try every combination of 11 changes.
pub const default_search_limit = search.default_limit

pub type Settings<Value: Owned + Copy + Equal> {
  schema: Schema<Value>,
  search_limit: SearchLimit,
  pub readonly running: Map<Text, Value>,
  // The last request that was accepted.
  pub readonly requested: Map<Text, Value>,
  // The requested values that aren't running yet, in the order that their fields were declared.
  pub readonly pending: Map<Text, Pending<Value>>,
}
  claim @schema.accepts(@running) and @schema.accepts(@requested)
  claim is_remainder(@pending, @running, @requested)
  claim only_awaits_restarts(@pending, @schema)

pub data Pending<Value: Owned + Copy + Equal> { value: Value, reason: Reason }

// Why a change is waiting. It holds names and never a value, which could be a secret. A list of
// constraints leaves out any that relies on a broken one.
pub type Reason =
  // The field is fixed until these components restart together.
  | needs_restart(List<Text>)
  // By itself the change would break these constraints, and no other changes make it valid.
  | clashes(List<Text>)
  // By itself the change would break these constraints, and the search for other changes that make
  // it valid reached `search_limit`.
  | undecided(List<Text>)

Reason is Shown {
  fn text(self) -> Text {
    match self {
      :needs_restart(components) => "it needs a restart of: {components.join(", ")}"
      :clashes(broken) => "it would break: {broken.join(", ")}"
      :undecided(broken) => "it would break: {broken.join(", ")} (the search reached its limit)"
    }
  }
}

// What the caller should do after a request or a restart.
pub data Plan<Value: Owned + Copy + Equal> {
  // The settings to run from now on.
  running: Map<Text, Value>,
  // The fields whose running values have just changed. Apply them together, since some of them may
  // not be valid without the others.
  changed: List<Text>,
  pending: Map<Text, Pending<Value>>,
  // The components whose restart would let all that's pending take effect.
  restarts: List<Text>,
}

// Starts from the values that the server is running. `search_limit` is how many combinations to try
// in each search for a way to apply a change that clashes.
pub fn Settings.new(
  take schema: Schema<Value>,
  take running: Map<Text, Value>,
  search_limit: SearchLimit = default_search_limit,
) -> Settings<Value> fails Invalid {
  claim succeeds == (old schema).accepts(old running)
  claim if fails Invalid { problems } { (old schema).has_problems(old running, problems) }
  claim if succeeds {
    identical(result.schema, old schema)
      and identical(result.running, old running)
      and identical(result.requested, old running)
      and result.search_limit == search_limit
  }

  schema.validate(running)
  Settings { schema, search_limit, running, requested: running, pending: Map() }
}

// Asks for a whole new set of values, in place of the last request. If it isn't valid, nothing
// changes.
pub fn Settings.request(edit self, take values: Map<Text, Value>) -> Plan<Value> fails Invalid {
  claim succeeds == (old @schema).accepts(old values)
  claim if fails { identical(self, old self) }
  claim if fails Invalid { problems } { @schema.has_problems(old values, problems) }
  claim if succeeds {
    identical(@requested, old values)
      and @follows(old self, [], result)
      and @holds_back_only_clashes([])
      and @favors_earlier_fields(old @running, [])
      and @settles_small_groups(old @running, [])
      and @runs_harmless_changes(old @running, [])
      and @leaves_no_pair(old @running, [])
  }

  // Requesting a field's running value cancels its pending change.
  claim if succeeds {
    every name, value in old values {
      if (old @running)[name] == value { not @pending.has(name) and @running[name] == value }
    }
  }

  // These hold even if a constraint's test panics: the settings don't change until all have run.
  claim before Settings<Value>.commit(settings, _, _, _) { identical(settings, old self) }
  claim before Constraint.run(_, _) { Settings.commit never called }
  claim if succeeds { Settings.commit called }

  @schema.validate(values)
  @advance(values, [])
}

// Records that these components restart together, and returns the settings to start them with. A
// change goes on waiting if it also needs another component, or clashes with a change that does.
pub fn Settings.restart(edit self, components: [Text]) -> Plan<Value> {
  claim identical(@requested, old @requested) and @follows(old self, components, result)
  claim @holds_back_only_clashes(components) and @favors_earlier_fields(old @running, components)
  claim @settles_small_groups(old @running, components)
  claim @runs_harmless_changes(old @running, components)
  claim @leaves_no_pair(old @running, components)

  // These hold even if a constraint's test panics: the settings don't change until all have run.
  claim before Settings<Value>.commit(settings, _, _, _) { identical(settings, old self) }
  claim before Constraint.run(_, _) { Settings.commit never called }
  claim Settings.commit called

  @advance(@requested, components)
}

// Records a restart of every component, after which the last accepted request is running.
pub fn Settings.restart_all(edit self) -> Plan<Value> {
  claim identical(@running, old @requested) and identical(@requested, old @requested)
  claim identical(@schema, old @schema) and @search_limit == old @search_limit
  claim @is_described_by(result, old @running)
  claim result.pending.is_empty() and result.restarts.is_empty()

  // No constraint's test can get in its way by panicking.
  claim Constraint.run never called

  changed = @pending.keys()
  @running = @requested
  @pending.clear()
  @plan(changed)
}

// Returns each component that a pending change to a fixed field is waiting for, once.
pub fn Settings.restarts(self) -> List<Text> {
  claim every component: Text { result.has(component) == @waits_for(component) }

  var components = Set<Text>()
  for name, _ in @pending { components.extend(@schema.fields[name].components) }
  components.into_list()
}

// Moves as close to a valid request as is possible while only the given components restart.
fn Settings.advance(
  edit self,
  take requested: Map<Text, Value>,
  restarting: [Text],
) -> Plan<Value> {
  proved require @schema.accepts(requested)
  claim identical(@requested, old requested) and @follows(old self, restarting, result)
  claim @holds_back_only_clashes(restarting) and @favors_earlier_fields(old @running, restarting)
  claim @settles_small_groups(old @running, restarting)
  claim @runs_harmless_changes(old @running, restarting)
  claim @leaves_no_pair(old @running, restarting)
  claim identical(@running, (old self).mixture(old requested, restarting).values)

  mixture = @mixture(requested, restarting)
  spec changes = free_changes(@schema, @running, requested, restarting)
  pending = remainder(@schema, mixture, requested, restarting)
  changed = differences(@schema, @running, mixture.values)

  // If every change is free, then applying them all gives the request, which is valid.
  prove if every name in pending.keys() { @schema.is_free(name, restarting) } {
    pending.is_empty()
  } by {
    prove mixtures.applies_all(changes, @running, requested, requested)
    nothing_remains(pending, mixture.values, requested)
  }

  // So if anything waits, a fixed change does.
  prove every name: Text {
    if @schema.is_free(name, []) { @schema.is_free(name, restarting) }
  }

  // A free field that isn't one of the changes already has its requested value.
  prove every name: Text {
    if @schema.is_free(name, restarting) {
      changes.has(name) or is_same(mixture.values, requested, name)
    }
  }

  spec mixed = mixture
  @commit(mixture.values, requested, pending)
  proof @order_carries_over(old @running, restarting, changes, mixed)
  proof @limit_carries_over(old @running, restarting, changes, mixed.undecided)
  proof @harmless_carries_over(old @running, restarting, changes)
  proof @pairs_carry_over(old @running, restarting, changes)
  @plan(changed)
}

// Chooses the values that `advance` would run.
fn Settings.mixture(self, requested: Map<Text, Value>, restarting: [Text]) -> Mixture<Value> {
  proved require @schema.accepts(requested)

  changes = free_changes(@schema, @running, requested, restarting)
  mixing.mix(@schema, @running, requested, changes, @search_limit)
}

// Makes all of a call's changes together, once the user's tests have run.
fn Settings.commit(
  edit self,
  take running: Map<Text, Value>,
  take requested: Map<Text, Value>,
  take pending: Map<Text, Pending<Value>>,
) {
  proved require @schema.accepts(running) and @schema.accepts(requested)
  proved require is_remainder(pending, running, requested)
  proved require only_awaits_restarts(pending, @schema)

  @running = running
  @requested = requested
  @pending = pending
}

fn Settings.plan(self, take changed: List<Text>) -> Plan<Value> {
  Plan { running: @running, changed, pending: @pending, restarts: @restarts() }
}

// Returns the fields that have different values, in the order that they were declared.
fn differences<Value: Owned + Copy + Equal>(
  schema: Schema<Value>,
  before: Map<Text, Value>,
  after: Map<Text, Value>,
) -> List<Text> {
  claim every name: Text {
    result.has(name) == (schema.fields.has(name) and before.get(name) != after.get(name))
  }

  claim schema.orders(result)

  schema.fields.keys().filter(name => before[name] != after[name])
}

// Returns the fields whose changes don't have to wait for a component that isn't restarting.
fn free_changes<Value: Owned + Copy + Equal>(
  schema: Schema<Value>,
  running: Map<Text, Value>,
  requested: Map<Text, Value>,
  restarting: [Text],
) -> List<Text> {
  claim every name: Text {
    result.has(name)
      == (schema.is_free(name, restarting) and running.get(name) != requested.get(name))
  }

  claim schema.orders(result)

  differences(schema, running, requested).filter(name => schema.fields[name].can_change(restarting))
}

// Returns the requested values that the mixture leaves out, each with its reason.
fn remainder<Value: Owned + Copy + Equal>(
  schema: Schema<Value>,
  mixture: Mixture<Value>,
  requested: Map<Text, Value>,
  restarting: [Text],
) -> Map<Text, Pending<Value>> {
  proved require schema.accepts(mixture.values) and schema.fits(requested)
  claim is_remainder(result, mixture.values, requested)
  claim every name, change in result {
    (change.reason is :undecided(_))
      == (mixture.undecided.has(name) and schema.is_free(name, restarting))
  }

  claim names_components(result, schema, restarting)

  var pending = Map<Text, Pending<Value>>(), draft = Draft.new(schema, mixture.values, requested)
  waiting = differences(schema, mixture.values, requested)
  for at, name in waiting {
    invariant every other: Text { pending.has(other) == waiting[..at].has(other) }
    invariant every other, change in pending { requested.get(other) == change.value }
    invariant names_components(pending, schema, restarting)
    invariant draft.is_blank()

    value = requested[name]
    field = schema.fields[name]
    reason: Reason = if not field.can_change(restarting) {
      :needs_restart(field.components)
    } else {
      draft.switch(name)
      proof mixtures.breaks_only_readers(schema, mixture.values, draft.values, name)
      broken = draft.broken_by(name)
      draft.undo()
      if mixture.undecided.has(name) { :undecided(broken) } else { :clashes(broken) }
    }

    pending[name] = Pending { value, reason }
  }

  pending
}

// The claims are written in terms of these definitions, which are never compiled.

// Whether `pending` holds just the requested values that aren't running.
spec fn is_remainder<Value: Owned + Copy + Equal>(
  pending: Map<Text, Pending<Value>>,
  running: Map<Text, Value>,
  requested: Map<Text, Value>,
) -> Bool {
  (every name: Text {
    pending.has(name) == (running.get(name) != requested.get(name))
  }) and every name, change in pending { requested.get(name) == change.value }
}

// Whether nothing is pending unless a fixed change is.
spec fn only_awaits_restarts<Value: Owned + Copy + Equal>(
  pending: Map<Text, Pending<Value>>,
  schema: Schema<Value>,
) -> Bool {
  pending.is_empty() or any name, _ in pending { not schema.is_free(name, []) }
}

// Whether the changes that aren't free, and no others, say that they need their fields' components.
spec fn names_components<Value: Owned + Copy + Equal>(
  pending: Map<Text, Pending<Value>>,
  schema: Schema<Value>,
  restarting: [Text],
) -> Bool {
  every name, change in pending {
    if change.reason is :needs_restart(components) {
      not schema.is_free(name, restarting)
        and schema.fields.get(name) is some(field)
        and components == field.components
    } else {
      schema.is_free(name, restarting)
    }
  }
}

// Whether a component has a field with a pending change.
pub spec fn Settings.waits_for(self, component: Str) -> Bool {
  any name, _ in @pending {
    @schema.fields.get(name) is some(field) and field.components.has(component)
  }
}

// Whether a plan tells the truth about these settings, and about what changed since `before`.
pub spec fn Settings.is_described_by(self, plan: Plan<Value>, before: Map<Text, Value>) -> Bool {
  identical(plan.running, @running)
    and identical(plan.pending, @pending)
    and (every name: Text {
      plan.changed.has(name) == (before.get(name) != @running.get(name))
    })
    and every component: Text { plan.restarts.has(component) == @waits_for(component) }
}

// Whether these settings and their plan may follow earlier ones, when some components restart.
pub spec fn Settings.follows(
  self,
  earlier: Settings<Value>,
  restarting: [Text],
  plan: Plan<Value>,
) -> Bool {
  identical(@schema, earlier.schema)
    and @search_limit == earlier.search_limit
    and @is_described_by(plan, earlier.running)
    and @is_step(earlier.running, @running, restarting)
    and names_components(@pending, @schema, restarting)
}

// Whether `after` differs from `before` only by requested values, in fields that are free to
// change.
pub spec fn Settings.is_step(
  self,
  before: Map<Text, Value>,
  after: Map<Text, Value>,
  restarting: [Text],
) -> Bool {
  every name: Text {
    is_same(after, before, name)
      or (@schema.is_free(name, restarting) and is_same(after, @requested, name))
  }
}

// Whether nothing is pending that could be running, when some components restart. Something can
// only be pending if a change is waiting for another component, and no valid settings go a step
// further, except by changes that are marked as undecided.
pub spec fn Settings.holds_back_only_clashes(self, restarting: [Text]) -> Bool {
  (@pending.is_empty() or any name, _ in @pending { not @schema.is_free(name, restarting) })
    and every goal: Map<Text, Value> {
      if @schema.allows(goal) and @is_step(@running, goal, restarting) {
        every name, change in @pending {
          change.reason is :undecided(_) or is_same(goal, @running, name)
        }
      }
    }
}

// Whether a change only gives way to fields that were declared before its own. Starting again from
// `before`, no valid step has both that change and all that were made to those earlier fields.
pub spec fn Settings.favors_earlier_fields(
  self,
  before: Map<Text, Value>,
  restarting: [Text],
) -> Bool {
  every name, change in @pending {
    change.reason is :undecided(_) or every goal: Map<Text, Value> {
      if @schema.allows(goal) and @is_step(before, goal, restarting) and every earlier: Text {
        not @schema.precedes(earlier, name)
          or @pending.has(earlier)
          or is_same(goal, @running, earlier)
      } {
        is_same(goal, @running, name)
      }
    }
  }
}

// Whether no change is undecided in any group that's small enough for the limit, and that no
// constraint links to the other changes from `before`.
pub spec fn Settings.settles_small_groups(
  self,
  before: Map<Text, Value>,
  restarting: [Text],
) -> Bool {
  changes = @schema.changes_between(before, @requested, restarting)
  every group: List<Text> {
    if @schema.separates(group, changes) and mixtures.is_small(@schema, group, @search_limit) {
      every name, change in @pending { not (group.has(name) and change.reason is :undecided(_)) }
    }
  }
}

// Whether every group of the changes from `before` is running if it can't clash, which means that
// it breaks none of its constraints, whichever other changes are made or held.
pub spec fn Settings.runs_harmless_changes(
  self,
  before: Map<Text, Value>,
  restarting: [Text],
) -> Bool {
  changes = @schema.changes_between(before, @requested, restarting)
  mixtures.applies_harmless(@schema, before, @requested, changes, @running)
}

// Whether, at the default limit or above, none of the changes from `before` is left waiting that
// could be applied alone or with one other, in any group of up to 40 linked changes.
pub spec fn Settings.leaves_no_pair(self, before: Map<Text, Value>, restarting: [Text]) -> Bool {
  changes = @schema.changes_between(before, @requested, restarting)
  @search_limit < default_search_limit
    or mixtures.leaves_no_pair(@schema, @requested, changes, @running)
}
