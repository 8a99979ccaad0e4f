# Notes

## Open questions
None.

## What must always hold
1. The settings that I'm told to run satisfy every constraint, at all times, including those that rely on others.
2. An invalid request changes nothing, and a valid one is never refused.
3. A fixed field never changes until its components restart, and I'm told exactly which components those are.
4. Nothing that I asked for is lost: each value is running or pending, and a full restart yields exactly my last accepted request.
5. Asking for a field's running value cancels its pending change.
6. An immediate change waits only if it would clash with one that's waiting, or I'm told that it's undecided. Changes that can't clash never wait, whatever the limit.
7. When changes compete, mine never loses to a field that I declared later, unless an earlier change needs that one or I'm told that it's undecided.
8. With the default limit, I'm never told that a change is undecided among 11 linked changes or fewer, or among 1,024 if no constraint reads more than two of them.
9. A constraint's test that panics never leaves my settings half changed.
10. The search limit bounds the work of a request or a restart, including each restart that a schedule tries: no change gets more than two searches, and n changes get at most n × (2 × limit + 41 × n) tries in all, however they're linked.
11. A constraint's test is never run on values that break an earlier constraint that it relies on.
12. With the default limit or above, and up to 40 linked changes, nothing is left waiting that could take effect alone or with one partner.
13. A schedule comes true. If I restart its stages in order, each changes exactly the fields that it lists, and exactly those that it says are left stay pending.
14. No component is in two stages, or needs a restart after its stage, and a spared one is in none.
15. With nothing spared, following the schedule leaves nothing pending and runs my last accepted request, whatever the search limit.
16. Asking for a schedule changes nothing, even if a constraint's test panics.
17. A refusal lists at least one problem, and every problem that it lists is real. It holds names, and never a value.
18. Repeating my last accepted request, or restarting only components that no pending field needs, applies nothing but changes that were undecided.

## Other rules
- As little as possible is held back. That can take exponential time, so the search has a limit, and a change that reaches it waits as `undecided`.
- Of two competing changes, the field declared first wins. A loser that the limit leaves in doubt stays `undecided`, even if it's known to clash with what's now running.
- Some components may restart without the others. A change that would then break a constraint goes on waiting.
- Any name can be given to `restart`, since a component needn't have a fixed field.
- Repeating the last accepted request, or restarting only components that no pending field needs, may apply changes that were undecided. If nothing is undecided, it changes no running value. So I have to apply the plan of every call.
- A reason describes the latest call. A fixed field that a restart couldn't apply has `clashes`, and goes back to `needs_restart` at the next request.
- A change that reaches the search limit gets a second search once others have been decided, and then it's tried by itself. If that rules it out, it has `clashes`, unless a later field's change was applied first. Then it stays `undecided`, since it might have had that one's room.
- At the default limit or above, the undecided changes that haven't been ruled out are then tried alone and in pairs, earliest field first, each with the earliest partner that will do. Those that are left stay `undecided`. Below the default, that step is skipped.
- A refusal lists each unknown field and NaN in the order that I gave them, then each missing field, and then each constraint that's found to be broken, both in declared order. It leaves out a constraint that reads a missing field or a NaN, or relies on a broken one.
- Values are compared by `==` alone, so a reordered Map or Set isn't a change, and nor is going from 0.0 to -0.0.
- A schedule is for the settings as they stand. After another request, or a restart that isn't its next stage, I have to ask again.
- A schedule first tries a set of components with one search for a way to apply all of their changes, of at most 1,024 tries, and then with just the changes that are linked to those. It only works out the whole restart for a set that passes both.
- Every restart tries the held immediate changes again, so a stage may list an `undecided` one that isn't linked to its components.
- The fields that a schedule leaves waiting are in declared order.
