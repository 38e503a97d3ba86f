// Finds, for `compare`, the states in which one property has overtaken another between two versions
// of a style.
part proofs/rank_changes

import ./cascade { Entry, is_above, is_unmatched }
import ./contest { Contest }
import ./grid
import ./row { Row, has_any, union, without }
import ./selector { Selector, State }

// An entry from either side of a contest.
data Layer { terms: Selector, is_challenger: Bool }

// Returns the allowed states in which both properties are set in both versions, and the defender
// ranked higher before but doesn't now. There are no rows if it's plain that there are none.
pub simd fn overtaken(allowed: [Row], before: Contest, after: Contest) -> List<Row> {
  claim every state: State {
    grid.has(result, state) == (grid.has(allowed, state) and is_overtaken(before, after, state))
  }

  var stacks = [before.challenger, before.defender, after.challenger, after.defender]
  if stacks.any(stack => stack.is_empty()) { return [] }
  (was, now) = (merged(before), merged(after))
  if was == now { return [] }

  // A short stack often rules out a whole row, which saves going through a long one.
  stacks.sort_by(stack => stack.size)
  var found = copy allowed
  for at, edit states in found {
    invariant found.size == allowed.size
      and (every i in at..found.size { found[i] == allowed[i] })
      and every state: State {
        Int(state) / 512 >= at
          or grid.has(found, state)
            == (grid.has(allowed, state) and is_overtaken(before, after, state))
      }

    for done, stack in stacks {
      invariant every state: State {
        Int(state) / 512 != at
          or has(states, state)
            == (has(allowed[at], state)
              and every k in 0..done { not is_unmatched(stacks[k], stacks[k].size, state) })
      }

      states = matched(stack, at, states)
    }

    states = led(now, at, states)
    states = without(states, led(was, at, states))
  }

  found
}

// Lists the entries of both sides, strongest first.
fn merged(contest: Contest) -> List<Layer> {
  claim every state: State {
    is_challenger_first(result, result.size, state) == contest.is_led(state)
  }

  var entries =
    contest.challenger.map(entry => (entry, true)) + contest.defender.map(entry => (entry, false))
  entries.sort_by(((entry, is_challenger)) => (-entry.priority, -entry.slot, is_challenger))
  layers = entries.map(((entry, is_challenger)) => Layer { terms: entry.selector, is_challenger })
  prove every state: State {
    is_challenger_first(layers, layers.size, state) == contest.is_led(state)
  } by {
    first_match_leads(contest, entries, layers, state)
  }

  layers
}

// Returns those of these states, in row `at`, that any of the entries matches.
inline fn matched(stack: [Entry], at: Size, states: Row) -> Row {
  claim every state: State {
    Int(state) / 512 != at
      or has(result, state) == (has(states, state) and not is_unmatched(stack, stack.size, state))
  }

  var left = states
  for done, entry in stack {
    invariant every state: State {
      Int(state) / 512 != at
        or has(left, state) == (has(states, state) and is_unmatched(stack, done, state))
    }

    if not has_any(left) { break }
    left = grid.stamp_in(entry.selector, at).outside(left)
  }

  without(states, left)
}

// Returns those of these states, in row `at`, whose first match is one of the challenger's.
inline fn led(layers: [Layer], at: Size, states: Row) -> Row {
  claim every state: State {
    Int(state) / 512 != at
      or has(result, state)
        == (has(states, state) and is_challenger_first(layers, layers.size, state))
  }

  var left = states, won = row.empty
  for done, layer in layers {
    invariant every state: State {
      Int(state) / 512 != at
        or (has(left, state) == (has(states, state) and none_matches(layers, done, state))
          and has(won, state) == (has(states, state) and is_challenger_first(layers, done, state)))
    }

    if not has_any(left) { break }
    stamp = grid.stamp_in(layer.terms, at)
    if layer.is_challenger { won = union(won, stamp.inside(left)) }
    left = stamp.outside(left)
  }

  won
}
