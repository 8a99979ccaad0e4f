# Reviews

## 2027-01-08, of 54e918d
I found no wrong answer, and two cases that take minutes where seconds would do.

### What I tried
All of it was from callers that import the package, which aren't committed.
- The ticket's seven cases, and README.md's three examples after `stet add`.
- 600,000 requests, restarts and schedules on 50,000 random schemas of up to 9 fields, against a model in Python that tries every mixture and every set of components. They had odd and empty names, repeated names and components, constraints on no field, shuffled requests, and limits of 1 to 4, 1,024 and the largest Int. Every answer agreed. At limits of 1 to 4 I didn't compare schedules, or ask a plan with an `undecided` change to be the best one.
- NaN inside a List, a Map, a Frozen and an optional, which is refused each time.
- A search 100,000 changes deep, which works in `main` and in a task. At 300,000 it runs out of stack, as README.md warns.
- Times on some 15 shapes of schema, changing the size and the limit. The times below are single runs of a `stet build`.

### Bugs
1. **A schedule for 10 components and about 100 fields takes minutes.** Each input is at the default limit, and every field but `cap` is requested to go from 1 to 2.
   - `v1` to `v100` are immediate, and `cap` [db] goes from 150 to 200. One constraint reads cap and the v's, and needs their sum to be at most cap. Then `tls0` [c0] to `tls9` [c9] have one constraint that they're all equal. `schedule(["db"])` took **196 s**, to give one stage of c0 to c9 with 51 fields waiting. The two halves share nothing: the request takes 0.3 s, and the schedule of the tls fields alone takes 0.02 s.
   - `v1` to `v100` are fixed, and are dealt in turn to c0 to c9. `cap` [db] goes from 100 to 200, with the same constraint on the sum. `schedule(["db"])` took **129 s**, to give no stage.
   - The same fixed v's have no cap, and one constraint that they're all equal. The schedule took **88 s**, to give one stage of all ten.

   Those answers are right, and should come in seconds: with a limit of 1, the same stages take 0.15 s at most. Ten services that share a database's budget, with the database spared, is what sparing is for. README.md does say that each try searches the held changes again, but its worst time for a schema of this size is 12 s.
2. **A request with 10,000 fields that follow one held field takes over six minutes.** Declare `cap` (immediate), `hard` [db], and then `v1` to `v10000` (immediate). Each v has a constraint of its own that it equals cap, and a last one needs cap <= hard. Run every field at 1, and request every field at 2.

   Nothing can change until db restarts, and that should take seconds: with a limit of 10,001 it's settled in 1.9 s. At the default limit it took **396 s**, to change nothing and leave 10,001 changes `undecided`. It takes 0.008 s with 1,023 v's, 3 s with 1,024, 14 s with 2,000 and 94 s with 5,000. `undecided` is allowed here, but this is neither of README.md's slow cases for a request, which take 20 s, and the ticket's case 7 has a schema of this size and shape.

### Known gaps, for the owner to decide
README.md or NOTES.md gives each of these rules, so they aren't bugs, but they could hurt.
- **A refusal can leave out a constraint that would be safe to test.** Give `port` the constraints "range" (1 to 65535) and then "even". 80801 breaks both, and only "range" is listed, since a later constraint on the same fields always relies on an earlier one. So two mistakes can still take two reloads. This is NOTES.md's open question.
- **Restarting a field's components one at a time never applies it.** With `key` [a, b] pending, `restart(["a"])` and then `restart(["b"])` leave it pending, and both still listed. So a rolling restart can't change a shared key.
- **A test that tells 0.0 from -0.0 can strand a change.** Let `x` [c] and immediate `y` need the same sign, and go from 0.0 and 1 to -0.0 and -1. y waits with `clashes`, yet `restarts` and the schedule's stages are empty. `restart_all` applies it, and doesn't list x as changed.

I also saw a spared component leave a group of 11 units with no stage, though three of them were ready together. The ticket has settled that one.

### What's called proved
I read each of README.md's rules against its claims. In a copy, the proofs stopped passing when `validate` skipped a constraint, and when a set was wrongly called ready. They still passed when `schedule` gave no stage whenever anything was spared, which README.md lists as only tested. Two sentences said more than their claims do:
- "No valid settings apply more of the immediate changes." Let immediate a, b and c go from 1, 1, 1 to 3, 2, 2, with their sum at most a fixed cap that goes from 5 to 7. Only a is applied, though b and c would fit together in its place. What's proved is that nothing can be added to the changes that were applied.
- "A change that `clashes` hasn't lost to a later one." Let a, b and c go from 1 to 2, with a <= c, and b + c at most a fixed cap that goes from 3 to 4. b has `clashes` and c is applied, since a needs it. That's as NOTES.md's rule 7 says.
