// Chooses which changes to apply, so that the mixture of old and new values is valid and nothing
// waits that doesn't have to. That takes three steps:
// 1. first_pass.stet applies every change that has no part in a clash.
// 2. search.stet decides the others one at a time, as far as its limit allows.
// 3. pairing.stet tries the changes that are still open, alone and two at a time.

import ./mixtures {
  Mixture, all_are_harmless, applies_all, applies_harmless, applies_some, are_changes,
  avoids_small_groups, favors_earlier, is_harmless, is_same, leaves_no_pair, leaves_only,
}
import ./schema { Schema }
import ./search { Search, SearchLimit }

// Gives as many of the fields in `changes` their requested values as the constraints allow. Earlier
// ones take priority. `running` has to be valid, and `requested` has to have every field.
//
// Its claims write 1024, 40 and 2 in place of the search's constants, to pin what README.md
// promises. So a constant that no longer keeps the promise fails the proof.
internal fn mix<Value: Owned + Copy + Equal>(
  schema: Schema<Value>,
  running: Map<Text, Value>,
  requested: Map<Text, Value>,
  changes: [Text],
  limit: SearchLimit,
) -> Mixture<Value> {
  proved require schema.allows(running) and are_changes(changes, schema, running, requested)
  proved require schema.is_covered_by(running) and schema.is_covered_by(requested)
  claim schema.allows(result.values) and applies_some(changes, running, requested, result.values)

  // No valid mixture applies more, apart from the undecided changes.
  claim leaves_only(result.undecided, schema, result.values, requested, changes)

  // A change that isn't undecided only gives way to earlier ones.
  claim favors_earlier(schema, running, requested, changes, result)

  // The limit is never reached in a small group of linked changes.
  claim avoids_small_groups(result.undecided, schema, changes, limit)

  // In a group of up to 40, no change waits that could be applied alone or with one partner.
  claim limit < 1024 or leaves_no_pair(schema, requested, changes, result.values)

  // Changes that can't clash are applied, whatever the limit.
  claim applies_harmless(schema, running, requested, changes, result.values)

  // If the changes are valid all together, then they're all applied.
  claim every goal: Map<Text, Value> {
    if schema.allows(goal) and applies_all(changes, running, requested, goal) {
      applies_all(changes, running, requested, result.values)
    }
  }

  // However the changes are linked, each has at most twice the limit's tries, and one more for each
  // change that's decided.
  claim if succeeds {
    Search.spend_try.calls.size <= changes.size * (2 * limit + changes.size)
  }

  // After that, each has at most 40 tries for pairs in a round, and there's at most a round for
  // each.
  claim if succeeds {
    Search.try_pair.calls.size <= 40 * changes.size * changes.size
  }

  claim terminates

  var search = Search.new(schema, running, requested)
  search.decide_all(changes, limit)
  spec decided = search.mixture()
  mixture = Mixture { values: search.draft.to_map(), undecided: search.undecided }
  proof mixture.is_as_good(decided, schema, running, requested, changes, limit)
  proof all_are_harmless(schema, running, requested, changes)

  // This step can't go in that lemma, whose list may be one that no `List<Text>` could hold.
  prove if is_harmless(changes, schema, running, requested, changes) {
    every name in changes { is_same(mixture.values, requested, name) }
  }

  mixture
}
