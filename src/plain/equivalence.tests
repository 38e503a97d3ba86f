// The slow twin of src/equivalence.stet. It checks a list against its original with a whole mask
// for each value.
import ./partition { Partition }
import ./sets
import ../cascade { Cascade, Entry, is_unmatched, value_in }
import ../mask { Mask }
import ../selector { State }
import ../sheet { Sheet }

// The two sheets have to have the same names and constraints.
pub fn are_equivalent(before: Sheet, after: Sheet) -> Bool {
  allowed = before.allowed()
  ranked_before = Cascade.new(before)
  ranked_after = Cascade.new(after)
  for style in 0..before.styles.size {
    for property in 0..before.properties.size {
      stack_before = ranked_before.stack(style, property)
      stack_after = ranked_after.stack(style, property)
      if not give_same_values(allowed, stack_before, stack_after) { return false }
    }
  }

  true
}

fn give_same_values(allowed: Mask, before: [Entry], after: [Entry]) -> Bool {
  claim if result {
    every state: State {
      if allowed.has(state) { value_in(before, state) == value_in(after, state) }
    }
  }

  expected = Partition.new(allowed, before)
  var unset = copy allowed
  for done, entry in after {
    invariant every state: State {
      unset.has(state) == (allowed.has(state) and is_unmatched(after, done, state))
    }

    invariant every state: State {
      if allowed.has(state) and not unset.has(state) {
        value_in(before, state) == value_in(after, state)
      }
    }

    var won = sets.matching(unset, entry.selector)
    _ = unset.remove(entry.selector)
    if expected.by_value.get(entry.value) is some(states) { sets.subtract(edit won, states) }
    if not won.is_empty() { return false }
  }

  unset == expected.unset
}
