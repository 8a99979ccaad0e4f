# Reviews

## 2027-01-08, of 54e918d
I found no wrong answer, and two cases that take minutes where seconds would do.

### What I tried
All of it was from callers that import the package, which aren't committed.
- The ticket's seven cases, and README.md's three examples after `stet add`.
- 600,000 requests, restarts and schedules on 50,000 random schemas of up to 9 fields, against a model in Python that tries every mixture and every set of components. They had odd and empty names, repeated names and components, constraints on no field, shuffled requests, and limits of 1 to 4, 1,024 and the largest Int. Every answer agreed. At limits of 1 to 4 I didn't compare schedules, or ask a plan with an `undecided` change to be the best one.
- NaN inside a List, a Map, a Frozen and an optional, which is refused each time.
- A search 100,000 changes deep, which works in `main` and in a task. At 300,000 it runs out of stack, as README.md warns.
- Times on some 15 shapes of schema, changing the size and the limit. The times below are single runs of a `stet build`.

### Bugs
1. **A schedule for 10 components and about 100 fields takes minutes.** Each input is at the default limit, and every field but `cap` is requested to go from 1 to 2.
   - `v1` to `v100` are immediate, and `cap` [db] goes from 150 to 200. One constraint reads cap and the v's, and needs their sum to be at most cap. Then `tls0` [c0] to `tls9` [c9] have one constraint that they're all equal. `schedule(["db"])` took **196 s**, to give one stage of c0 to c9 with 51 fields waiting. The two halves share nothing: the request takes 0.3 s, and the schedule of the tls fields alone takes 0.02 s.
   - `v1` to `v100` are fixed, and are dealt in turn to c0 to c9. `cap` [db] goes from 100 to 200, with the same constraint on the sum. `schedule(["db"])` took **129 s**, to give no stage.
   - The same fixed v's have no cap, and one constraint that they're all equal. The schedule took **88 s**, to give one stage of all ten.

   Those answers are right, and should come in seconds: with a limit of 1, the same stages take 0.15 s at most. Ten services that share a database's budget, with the database spared, is what sparing is for. README.md does say that each try searches the held changes again, but its worst time for a schema of this size is 12 s.
2. **A request with 10,000 fields that follow one held field takes over six minutes.** Declare `cap` (immediate), `hard` [db], and then `v1` to `v10000` (immediate). Each v has a constraint of its own that it equals cap, and a last one needs cap <= hard. Run every field at 1, and request every field at 2.

   Nothing can change until db restarts, and that should take seconds: with a limit of 10,001 it's settled in 1.9 s. At the default limit it took **396 s**, to change nothing and leave 10,001 changes `undecided`. It takes 0.008 s with 1,023 v's, 3 s with 1,024, 14 s with 2,000 and 94 s with 5,000. `undecided` is allowed here, but this is neither of README.md's slow cases for a request, which take 20 s, and the ticket's case 7 has a schema of this size and shape.

### Known gaps, for the owner to decide
README.md or NOTES.md gives each of these rules, so they aren't bugs, but they could hurt.
- **A refusal can leave out a constraint that would be safe to test.** Give `port` the constraints "range" (1 to 65535) and then "even". 80801 breaks both, and only "range" is listed, since a later constraint on the same fields always relies on an earlier one. So two mistakes can still take two reloads. This is NOTES.md's open question.
- **Restarting a field's components one at a time never applies it.** With `key` [a, b] pending, `restart(["a"])` and then `restart(["b"])` leave it pending, and both still listed. So a rolling restart can't change a shared key.
- **A test that tells 0.0 from -0.0 can strand a change.** Let `x` [c] and immediate `y` need the same sign, and go from 0.0 and 1 to -0.0 and -1. y waits with `clashes`, yet `restarts` and the schedule's stages are empty. `restart_all` applies it, and doesn't list x as changed.

I also saw a spared component leave a group of 11 units with no stage, though three of them were ready together. The ticket has settled that one.

### What's called proved
I read each of README.md's rules against its claims. In a copy, the proofs stopped passing when `validate` skipped a constraint, and when a set was wrongly called ready. They still passed when `schedule` gave no stage whenever anything was spared, which README.md lists as only tested. Two sentences said more than their claims do:
- "No valid settings apply more of the immediate changes." Let immediate a, b and c go from 1, 1, 1 to 3, 2, 2, with their sum at most a fixed cap that goes from 5 to 7. Only a is applied, though b and c would fit together in its place. What's proved is that nothing can be added to the changes that were applied.
- "A change that `clashes` hasn't lost to a later one." Let a, b and c go from 1 to 2, with a <= c, and b + c at most a fixed cap that goes from 3 to 4. b has `clashes` and c is applied, since a needs it. That's as NOTES.md's rule 7 says.

## 2027-01-08, of c5c5c8c
A second review, of what the first left out. The running settings were always valid, and nothing was lost. I found one more case that takes minutes, and two things that don't work as README.md or NOTES.md says.

### What I tried
All of it was from callers that import the package, which aren't committed. The times are single runs of a `stet build`.
- 107,000 plans and 23,000 schedules on 9,000 random schemas of 11 to 40 fields, against a model in Python. Every answer passed. Stages were compared exactly at a limit of 2^20, including groups of more than 10 units and 121 marked stages. At limits of 1 to 1,024, I only checked that a schedule comes true. The calls included requesting the settings' own `running` and `requested`.
- The same calls with eight other types of value: floats with infinities, Text, two optionals, Duration, reordered Sets, a recursive variant, and a record whose `==` ignores case. All gave the same answers as Int.
- 6,000 random sets of 16 to 40 weights with a constant total, each requested twice. None left a pair waiting that could be applied.
- Eight tasks that share one Settings, and a search 1,024 deep on a Python thread with 256 KiB of stack. Both work. I didn't try JavaScript or Wasm.
- Proving and releasing a program that imports the package.
- Times with large values, and on a dozen more shapes of schema.

### Bugs
1. **A request for 51 fields takes over three minutes when its values are lists.** The value is a variant of a number or a `List<Text>`. `v1` to `v50` are immediate blocklists, and each goes from 10,000 host names to 11,000. Then `cap` [firewall] goes from 525,000 to 1,000,000. One constraint reads cap and the v's, and needs the lists' sizes to add up to at most cap. It looks at nothing but their sizes.

   At the default limit, the request took **205 s**, and 226 s on a second run, to apply v1 to v25. That answer is right, and should come in under a second: it takes 0.05 s with each list in a `Frozen`, or with just the sizes as values. 30 such lists take 73 s. 100 lists of 1,000 names take 51 s, where README.md gives 0.3 s for 100 changes. It recommends a List for some settings, and doesn't say that a value's size matters.
2. **A program that claims the package's main rule can't be proved or released, even with Int values.** README.md says, "To rely on a proof for your own type and tests, claim it on your function that calls the package." Make a program with `stet new DIR tool`, `stet add` the package, and call this from `main`:

   ```stet
   fn reload(schema: Schema<Int>, a: Map<Text, Int>, b: Map<Text, Int>) -> Map<Text, Int> {
     claim if succeeds { schema.allows(result) }

     var settings = Settings.new(schema, a)
     settings.request(b).running
   }
   ```

   It should be proved, since it's README.md's first proved rule, for the type that the proofs are checked with. But `stet prove`, `stet prove --thorough` and `stet release` all fail with "the claim at deps/local.reconfig/mixing.stet:43 isn't proved", at the step on proofs/harmless.stet:204. `stet prove` fails in the same way with Text and with the demo's variant, and on six of the package's claims with F64. `stet prove deps` passes in the Int program, and so does `stet prove` in the package itself. A caller with no claim is released.
3. **Restarting a component that has no field can change the running settings.** `w1` to `w16` are immediate and run at 10, and then `cap` [db] runs at 15. The first constraint needs the w's to add up to 160, and then each w has one that it's at most cap. At the default limit, request cap 100 and the weights 19, 2, 2, 16, 13, 9, 12, 12, 5, 22, 9, 12, 4, 3, 6, 14. That applies w15 and w16, and leaves 11 changes `undecided`.

   NOTES.md says that restarting a component with no fixed field "changes nothing". `restart(["nobody"])` **changed six fields**: w2, w5, w6, w7, w8 and w12. The result is valid and the plan lists them, so it only hurts a caller that trusts that line and ignores the plan. A later line of NOTES.md says that every restart tries the held changes again, so the two disagree.

### Known gaps and surprises, for the owner to decide
- **Reloading an unchanged file can change what's running.** Making bug 3's request a second time applies the same six fields. That happened for 12 of 2,000 random sets of 16 weights, 223 of 24, and 368 of 40. `undecided` allows it, but nothing says that a repeated request may do more.
- **A constraint that's never broken can make a chain take minutes.** Let 4,000 immediate fields each be at most the next, and the last at most `cap` [db], and request them all from 1 to 2. That takes 1.2 s. With a first constraint that reads all 4,000 and needs one to be positive, it takes 179 s, and with 1,000 fields 2.8 s. README.md warns of long chains, but of a wide constraint only if its changes don't all fit.
- **Unrelated stages multiply a schedule's time.** 300 components whose fields have to be equal take 1.1 s, and 100 unconstrained fields with three components each take 0.004 s. Together they take 109 s. README.md does say that a schedule starts again for each stage.
- **A library that wraps the package can't pass a refusal on to Python or Rust.** An `export fn` that `fails Invalid` isn't built for either: "It fails with a type that isn't pub, or that's in a private module." It builds for C. The wrapper has to catch the refusal itself.
