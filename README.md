# reconfig
This package is for a server that reloads its settings while it runs. Some settings can change at once, and others are fixed until a component restarts, so a reload leaves the server with a mixture of old and new values. That mixture can be invalid even though the old and the new settings are both valid.

You declare your fields, and the constraints that link them. For each reload, the package tells you which changes to apply now, which have to wait, and which components to restart. The settings that it tells you to run always satisfy every constraint. It only decides, so reading the file, applying values and restarting are left to you.

## Doing a reload
Add the package with `stet add PATH/TO/reconfig local/reconfig`.

This server needs a connection for each worker, and can only get more connections by restarting its database pool. A reload asks for a shorter timeout, more workers and more connections.

```stet
import local/reconfig { Schema, Settings }

fn at_most(values: [Int]) -> Bool { values is [low, high] and low <= high }

fn config(timeout: Int, workers: Int, connections: Int) -> Map<Text, Int> {
  Map.of_pairs([("timeout", timeout), ("workers", workers), ("connections", connections)])
}

fn main() {
  var schema = Schema<Int>.new()
  schema.add_immediate("timeout")
  schema.add_immediate("workers")
  schema.add_fixed("connections", ["database pool"])
  schema.add_constraint("each worker has a connection", ["workers", "connections"], at_most)
  var settings = Settings.new(schema, config(30, 4, 8))

  // This fails, and changes nothing, if the request isn't valid as a whole.
  plan = settings.request(config(10, 16, 32))
  for name in plan.changed { Console.print("set {name} to {plan.running[name]}") }
  for name, change in plan.pending { Console.print("{name} waits, since {change.reason}") }

  Console.print("restart the {plan.restarts.join(", ")}")
  restarted = settings.restart(plan.restarts)
  for name in restarted.changed { Console.print("set {name} to {restarted.running[name]}") }
}
```

The timeout changes at once. The workers could too, but 16 of them wouldn't fit the 8 connections that are running, so the program prints this:

```text
set timeout to 10
workers waits, since it would break: each worker has a connection
connections waits, since it needs a restart of: database pool
restart the database pool
set workers to 16
set connections to 32
```

A `Plan` has the settings to run (`running`), the fields that just `changed`, the `pending` values, each with its reason, and the components that need `restarts`. Apply the changed fields together, since some may not be valid without the others.

**Apply the plan of every call,** even one that asks for nothing new. Repeating the last accepted request, or restarting only components that no pending field needs, may apply changes that were `undecided`, and applies no others. So if nothing is undecided, it changes no running value.

A reason can be interpolated, as an `Invalid` can. It shows names and never a value, as in `it needs a restart of: cache, proxy`, `it would break: order, room` or `it would break: total (the search reached its limit)`.

To change one field, edit a copy of `settings.requested` and request that. To preview a call, or if applying its plan might fail, make it on a `copy` of the settings, and keep the copy once it has worked.

### The calls
| Call | What it does |
|-|-|
| `schema.add_immediate(name)` | Declares a field that can change at once. |
| `schema.add_fixed(name, components)` | Declares a field that's fixed until all of those components restart together. |
| `schema.add_constraint(name, fields, test)` | Declares a constraint. `test` is a named function, and gets those fields' values in that order. |
| `schema.validate(values)` | Fails with `Invalid` if a field is unknown, missing or NaN, or a constraint is broken. That lists all the problems that it can find (see below). |
| `Settings.new(schema, running)` | Starts from valid values, or fails with `Invalid`. |
| `settings.request(values)` | Replaces the last request with a whole new one, and returns a `Plan`, or fails with `Invalid`. |
| `settings.restart(components)` | Records that those components restart together, and returns a `Plan`. |
| `settings.restart_all()` | Records a full restart, and returns a `Plan`. |
| `settings.schedule(spared)` | Returns a `Schedule` of restarts, and changes nothing. By default no component is spared. |
| `settings.running`, `.requested`, `.pending`, `.restarts()` | Say where things stand. |

### Values and constraints
A value can be of any type that has `==`. For settings of several types, use a variant, as demo/main.stet does. A value that's `==` to the running one isn't a change, and `==` ignores the order of a Map or a Set, so use a List for a setting whose order matters.

A constraint's test is tried on mixtures that break other constraints, so it should return false for what it can't handle, and not panic. The exception is that a constraint *relies on* each earlier one that reads only fields that it reads too, in whatever order they're listed. No call runs its test on values that break one of those. So after a constraint that `low < high`, one that reads both can divide by `high - low`. To rely on a constraint that reads other fields, list those fields as well.

A panic in a constraint's test can't be caught. It ends the task that made the call, or the whole program if that's `main` or a shared value's method. To outlive one, make the call on a copy inside `tasks.isolated`, as tests/panics.tests does.

### What to watch for
- **Restarting a shared field's components one at a time never applies it.** If `key` is fixed until both `a` and `b` restart, then `restart(["a"])` followed by `restart(["b"])` leaves it pending, and both components are still listed. It takes `restart(["a", "b"])`, so a rolling restart can't change a shared key.
- **A test that tells 0.0 from -0.0 can leave a change waiting with no restart listed.** The two are `==`, so going from one to the other isn't a change, and the field keeps the zero that it has. A change that needs the other zero then waits until you call `restart_all`. So don't let a test tell apart values that are `==`.
- **A wrapper that exports to Python or Rust has to catch `Invalid` itself.** An `export fn` that fails with `Invalid` can't be built for either language. Catch it, and pass on its text or a failure of your own.

## What a refusal lists
`validate`, `Settings.new` and `request` all refuse with the same `Invalid`. Its `problems` is a list of at least one `Problem`, with no limit on its length. Each is a case that holds a name, and never a value. As text, they're joined by `; `.

```stet
import local/reconfig { Schema }

fn at_most(values: [Int]) -> Bool { values is [low, high] and low <= high }

fn main() {
  var schema = Schema<Int>.new()
  for name in ["workers", "pool", "connections"] { schema.add_immediate(name) }
  schema.add_constraint("pool fits", ["pool", "connections"], at_most)
  schema.add_constraint("workers fit", ["workers", "pool"], at_most)

  values: Map<Text, Int> = Map.of_pairs([("wrokers", 500), ("pool", 400), ("connections", 300)])
  schema.validate(values) catch refusal {
    Console.print("{refusal}")
    for problem in refusal.problems {
      match problem {
        :unknown(name) => Console.print("remove {name}")
        :missing(name) | :not_comparable(name) => Console.print("set {name}")
        :breaks(constraint) => Console.print("see that the {constraint}")
      }
    }
  }
}
```

```text
there is no setting called wrokers; the setting workers is missing; the settings break a constraint: pool fits
remove wrokers
set workers
see that the pool fits
```

Exactly these are listed, in this order:
1. Each field that's `unknown`, and each whose value is `not_comparable` because it isn't `==` to itself, like NaN, in the order that you gave them. An unknown field is only listed as unknown, whatever its value.
2. Each `missing` field, in the order declared.
3. Each constraint that's tested and that the values break, as `breaks`, in the order declared. Two that share a name get an entry each.

A constraint is neither tested nor listed if it reads a missing field or a value that can't be compared, as "workers fit" does here, or if it relies on a broken constraint. So mending one problem can bring another to light. Every other constraint is tested, even once a problem has been found, so a test that panics can do so in a call that would have been refused.

## What's held back
An immediate change waits only if it would break a constraint, and the search finds no set of other immediate changes that mends that. So a minimum and a maximum that are only valid together move together. A change that waits keeps its running value, and the reason `clashes` names the constraints that it would break, in the order declared, leaving out any that relies on a broken one. If there's room for only one of two changes, the field that was declared first gets it, unless a change that's earlier still can't do without the other. The order in which a constraint lists its fields plays no part, unless the search reaches its limit.

That search could take very long, so it has a limit. A change that reaches it waits too, with the reason `undecided`, and a later one may take its room. That only happens when constraints link many changes, and "The search limit" below says how many.

## Restarting in stages
A plan's `restarts` is only sure to work if those components all go down together. A schedule says what to restart first, what has to go down together, and what each restart releases. You can *spare* components that mustn't restart now.

```stet
import local/reconfig { Schema, Settings }

fn at_most(values: [Int]) -> Bool { values is [low, high] and low <= high }

fn sizes(pool: Int, connections: Int, workers: Int) -> Map<Text, Int> {
  Map.of_pairs([("pool", pool), ("connections", connections), ("workers", workers)])
}

fn main() {
  var schema = Schema<Int>.new()
  schema.add_fixed("pool", ["pooler"])
  schema.add_fixed("connections", ["db"])
  schema.add_immediate("workers")
  schema.add_constraint("the pool fits", ["pool", "connections"], at_most)
  schema.add_constraint("the workers fit", ["workers", "pool"], at_most)

  var settings = Settings.new(schema, sizes(90, 100, 50))
  _ = settings.request(sizes(250, 300, 200))
  Console.print("sparing the pooler leaves {settings.schedule(spared: ["pooler"]).waiting}")

  schedule = settings.schedule()
  for stage in schedule.stages {
    plan = settings.restart(stage.components)  // Start them again with plan.running.
    Console.print("{stage}, and run {plan.running.values()}")
  }
}
```

```text
sparing the pooler leaves ["pool", "workers"]
restart db to apply: connections, and run [90, 300, 50]
restart pooler to apply: pool, workers, and run [250, 300, 200]
```

A `Schedule` has its `stages`, and the fields that are still `waiting` after the last. A `Stage` has the `components` to restart together, in the order of `restarts`, and all the `fields` that then take effect, held immediate ones included. Fields are in the order declared, and a schedule never holds a value. You're free to restart in another order, but after that or a new request, ask for a new schedule.

A set of components is *ready* if restarting just those would apply every pending change that needs any of them. Each stage is the ready set with the fewest components, of those that are considered, and a tie goes to the one whose components are listed earliest. The schedule ends when none is ready.
- Components that one pending field needs are a *unit*, and units that overlap are one.
- Units are in one *group* if constraints join their pending fields, directly or through other pending fields or units. Groups are worked out afresh for each stage, and a stage never mixes two.
- In a group of up to 10 units, every set of them is considered. In a larger one, only each unit, each pair and the whole group are. A stage of more than 10 units has `is_marked`, since a smaller one might have done, and its text ends with `(too many to try every split)`.
- A unit with a spared component is left out, and its fields link nothing. Whatever can't be ready without it waits too. If that holds up a group of more than 10 units, only its ready units and pairs get stages, and the rest of it waits, with no mark.

## What's proved
These rules are proved for every schema and every input, apart from what "What the proofs leave out" lists.

Requests and restarts:
- The running settings satisfy every constraint, from `new` onward.
- A request is accepted exactly when it's valid, and one that's refused changes nothing.
- A refusal lists at least one problem, and every problem that it lists is real. It has each problem that "What a refusal lists" calls for, though for constraints that share a name, only one entry is proved.
- A field only changes to its requested value, and a fixed one only when all of its components restart together.
- `pending` holds exactly the requested values that aren't running, and requesting a field's running value takes it out.
- A plan's `changed` names exactly the fields that changed, and its `restarts` names exactly the components of the pending fixed fields. Restarting those together runs the whole request.
- A pending change has the reason `needs_restart` exactly when its field is fixed, and the latest call didn't restart all of its components. That reason lists all of them.
- After any series of calls, a full restart yields exactly the last accepted request.
- After any series of calls, repeating the last accepted request, or restarting only components that no pending field needs, applies only changes that were `undecided`.

What's held back:
- Nothing is pending unless a fixed change is.
- No waiting immediate change could be added to those that were applied, alone or with others, unless it's `undecided`. That needn't be the most changes possible, since one early field may take the room of several later ones.
- Immediate changes that can't clash always take effect, whatever the limit. Those are changes that together keep their constraints, whichever other changes are made or held.
- A change that `clashes` can't go with the changes that were made to fields declared before it, whichever later ones are made. So it only loses to a later field if an earlier change needs that one.
- No change is `undecided` in a group of linked changes that's small enough for the limit, however many other changes there are. "The search limit" gives the sizes.
- At the default limit or above, no change in a group of up to 40 linked changes is left waiting if the call could still apply it, alone or with one other.
- A request or a restart makes no more tries than "The search limit" allows. That counts tries, and not time.

Schedules:
- A schedule comes true. If its stages restart in order, each changes exactly the fields that it lists, and exactly those in `waiting` stay pending.
- No component is in two stages, or needs a restart after its stage, and a spared one is in none.
- With nothing spared, following the schedule leaves nothing pending and runs the last accepted request, whatever the search limit.
- Even when something is spared, a whole group that nothing links to any other component is never passed over, so a schedule doesn't end while it has one. That it finds all of the groups when something is spared is only tested.

Your constraints' tests:
- No test is run on values that break a constraint that it relies on.
- `request` and `restart` change nothing until the last of your tests has run, and `restart_all` runs none. So a test that panics can't leave the settings half changed.

### Relying on a proof in your own program
The package is proved afresh for your type of value and your tests, if you claim a rule on a function of yours that calls it. This program needs no hints to pass `stet prove` and `stet release`, with `Value` as an Int, a Text or the demo's variant. test/importer.sh and slow/importers.sh check that.

```stet
import local/reconfig { Schema, Settings }

type Value = Int
type Values = Map<Text, Value>

fn reload(schema: Schema<Value>, running: Values, requested: Values) -> Values {
  claim if succeeds { schema.allows(result) }

  var settings = Settings.new(schema, running)
  settings.request(requested).running
}

fn are_equal(values: [Value]) -> Bool { values is [first, second] and first == second }

fn both(value: Value) -> Values { Map.of_pairs([("client", value), ("server", value)]) }

fn main() {
  var schema = Schema<Value>.new()
  schema.add_immediate("client")
  schema.add_fixed("server", ["listener"])
  schema.add_constraint("they match", ["client", "server"], are_equal)
  Console.print("{reload(schema, both(1), both(2)) == both(1)}")  // true
}
```

**If your values are floats or can hold one, you can't prove a claim that relies on `request`, `restart` or `schedule`,** not even this one. Their proofs need values that are `==` to be the same, which 0.0 and -0.0 aren't. Those calls work on floats, but that's only tested. Expect the same of a Map, a Set or a type with its own `==`.

### What the proofs leave out
- **Panics.** All but the last two rules cover just the calls that return, and it isn't proved that no call panics. The package's own indexes and sums are proved safe or else checked as it runs. If you raise the limit to hundreds of thousands, a search through that many changes can run out of stack.
- **Other types of value.** The proofs are checked with Int values. Most are also checked with the demo's variant, the first with Text, and what `validate` accepts and lists is checked with floats, including NaN.
- **Values that are `==` and yet differ,** such as 0.0 and -0.0. Only `validate`'s proof covers those. A full restart swaps one for the other without listing it as `changed`.

### What's only tested
Most of these are checked on random schemas, against slow models that try every choice.
- A refusal's text, the order of its problems, and how many times each is listed.
- Which constraints a reason names, and the order of a plan's lists.
- In a group that's too large for the limit, what else is applied, and which of two competing pairs wins.
- That each stage is the smallest ready set that's considered, which one wins a tie, the order of its components, and which stages are marked.
- That the shortcuts for trying a set never pass over one that's ready, if something links it to another component.
- That the other components are sorted into the right groups when one is spared.
- That a try doesn't cost more for large values, or for constraints that it doesn't come to. Scripts in test/ time those.
- Floats in any call but `validate`, and carrying on after a panic.
- That the examples in this file print what it shows, which test/readme.sh checks.

## The search limit
The limit is the last argument of `Settings.new`, `search_limit`, and is 1,024 by default. A search tries at most that many combinations, and a change gets at most two searches. Changes that have no part in a clash need no search, so the limit doesn't matter to them.

Two changes are *linked* if a constraint reads both, or through other changes, but not through a field that can't change now. A limit of 2^(n - 1) always settles n linked changes, so that none is `undecided`. So does a limit of n, if no constraint reads more than two of them. The default therefore settles 11 linked changes, or 1,024 in that second case.

In a group that's too large for the limit, one change that can't be made may use up the tries of all the others. So at the default limit or above, the undecided changes are then tried alone and in pairs. In a group of up to 40 linked changes, a request or a restart never leaves a change waiting that it could still apply, either by itself or with just one other waiting change. In a larger group, at a lower limit, or if it needs more partners, a change may be left `undecided`.

In all, a request or a restart with n changes searches at most n × (2 × `search_limit` + n) combinations, and then tries at most 40 × n × n pairs. One try may run many tests. In a schedule, the limit bounds each shortcut and each restart separately, and not their total.

## How long the calls take
These times were measured by hand.

### Requests and restarts
With no clash, a request takes time in proportion to the size of the schema and its values. A large value isn't copied or compared again for each combination that's tried, so 50 lists of 10,000 names under one budget take 0.2 s. Checking that a request is valid does copy it once for each constraint that reads it, which is 0.6 s for one such list and 10,000 constraints.

These are the slow cases for a request or a restart. A lower limit shortens those in which the searches reach it.

| Changes | Time |
|-|-|
| Under one constraint, where they don't all fit | 0.02 s for 100, and 0.8 s for 1,000 |
| That each follow one held change | 0.7 s to 2.3 s for 10,000 |
| In a chain that's held at its end | 0.1 s for 1,000, and 8 s for 10,000 |
| In such a chain, with a constraint that reads them all, even one that's never broken | 0.7 s for 1,000, and 21 s for 4,000 |

### Refusals
A refusal with 10,000 problems takes 0.002 s, and one with a million takes 0.4 s. The slow case is many broken constraints that overlap heavily, since it looks for those that rely on each: with one for every 7 of 16 fields, 11,440 in all, it takes 2 s.

### Schedules
A schedule tries the sets smallest first, and starts again for each stage. It has two shortcuts: one short search usually shows that a set isn't ready, and failing that, it tries just the changes that are linked to the set's own. So ten components with 100 fields take under 0.1 s, whether they have to restart together or share the budget of a spared one. These are its slow cases, where each component has one field:

| Components | 100 of them | More |
|-|-|-|
| With no constraints | 0.005 s | 0.3 s for 1,000, and 50 s for 10,000 |
| In a chain, where the last has to restart first | 0.02 s | 7 s for 1,000 |
| That all have to restart together | 0.01 s | 9 s for 1,000 |
| In groups of 10 that have to restart together | 0.14 s | 2.3 s for 300 |
| In a chain of pairs | 0.2 s | 9 s for 300 |

Three more things slow it down:
- **Many held immediate changes under the same constraint as the components' fields.** Then each set takes all of its restart's searches. Ten components that share a full budget of 100 fields with 25 to 45 held changes take 10 s.
- **Unrelated stages,** since the sets that aren't ready are tried again for each. 300 components that have to restart together take 52 s beside 100 stages of three components.
- **The rest of the schema,** since each stage works out a whole restart twice, which copies every value. The chain of 100 takes 0.25 s beside 10,000 other fields, and a chain of 10 takes 0.5 s beside one constraint over 100 changes that don't all fit.
