# Notes

## Open questions
None.

## What must always hold
1. The settings that I'm told to run satisfy every constraint, at all times.
2. An invalid request changes nothing, and a valid one is never refused.
3. A fixed field never changes until its components restart, and I'm told exactly which components those are.
4. Nothing that I asked for is lost: each value is running or pending, and a full restart yields exactly my last accepted request.
5. Asking for a field's running value cancels its pending change.
6. An immediate change waits only if it would clash with one that's waiting, or I'm told that it's undecided. Changes that can't clash never wait, whatever the limit.
7. When changes compete, mine never loses to a field that I declared later, unless an earlier change needs that one or I'm told that it's undecided. If mine is only ruled out after a later field's change was applied, it stays undecided, since it might have had that one's room.
8. With the default limit, I'm never told that a change is undecided among 11 linked changes or fewer, or among 1,024 if no constraint reads more than two of them.
9. A constraint's test that panics never leaves my settings half changed.
10. The search limit bounds the work of a request or a restart: no change gets more than two searches, and n changes get at most n × (2 × limit + 41 × n) tries in all, however they're linked. In a schedule, the limit bounds each shortcut and each restart separately, and not their total.
11. A constraint's test is never run on values that break an earlier constraint that it relies on.
12. With the default limit or above, and up to 40 linked changes, nothing is left waiting that could take effect alone or with one partner.
13. A schedule comes true. If I restart its stages in order, each changes exactly the fields that it lists, and exactly those that it says are left stay pending.
14. No component is in two stages, or needs a restart after its stage, and a spared one is in none.
15. With nothing spared, following the schedule leaves nothing pending and runs my last accepted request, whatever the search limit.
16. Asking for a schedule changes nothing, even if a constraint's test panics.
17. A refusal lists at least one problem, and every problem that it lists is real. It holds names, and never a value.
18. Repeating my last accepted request, or restarting only components that no pending field needs, applies nothing but changes that were undecided. It may apply those, so I have to apply the plan of every call.

## Other rules
- `restart` takes any list of names, even one that's empty, repeats a name or has a component with no fixed field.
- A reason describes the latest call. A fixed field that a restart couldn't apply has `clashes`, and goes back to `needs_restart` at the next request.
- A change that reaches the search limit gets its second search once others have been decided, and after that it's tried by itself. If that rules it out, it has `clashes`, except as rule 7 says.
- Undecided changes are tried in pairs earliest field first, each with the earliest partner that will do. One that has been ruled out isn't tried.
- Every restart tries the held immediate changes again, so a stage may list an `undecided` one that isn't linked to its components.
- A schedule has two shortcuts for a set of components. The first is one search for a way to apply all of their changes, of at most 1,024 tries even if the limit is higher. The second works out their restart for just the changes that are linked to theirs. A set that fails either is passed over.
