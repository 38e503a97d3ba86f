part of rank_changes

pub spec fn is_overtaken(before: Contest, after: Contest, state: State) -> Bool {
  before.is_set(state) and after.is_set(state) and after.is_led(state) and not before.is_led(state)
}

// The row has the state's place, whichever row the state is in.
spec fn has(states: Row, state: State) -> Bool { row.has(states, Int(state) % 512) }

spec fn none_matches(layers: [Layer], count: Int, state: State) -> Bool {
  every at in 0..min(count, layers.size) { not layers[at].terms.matches(state) }
}

// The first match is among the first `count` layers, and is one of the challenger's.
spec fn is_challenger_first(layers: [Layer], count: Int, state: State) -> Bool {
  any at in 0..min(count, layers.size) {
    layers[at].is_challenger and layers[at].terms.matches(state) and none_matches(layers, at, state)
  }
}

// The entries are those of both sides in order, with the defender's first in a tie.
spec fn is_merging(contest: Contest, entries: [(Entry, Bool)], layers: [Layer]) -> Bool {
  layers.size == entries.size
    and (every at, layer in layers {
      layer.terms == entries[at].0.selector and layer.is_challenger == entries[at].1
    })
    and (every one in entries {
      if one.1 { contest.challenger.has(one.0) } else { contest.defender.has(one.0) }
    })
    and (every entry in contest.challenger { entries.has((entry, true)) })
    and (every entry in contest.defender { entries.has((entry, false)) })
    and every j in 0..entries.size {
      every i in 0..j {
        not is_above(entries[j].0, entries[i].0)
          and (not entries[i].1 or entries[j].1 or is_above(entries[i].0, entries[j].0))
      }
    }
}

proof fn first_match_leads(
  contest: Contest,
  entries: [(Entry, Bool)],
  layers: [Layer],
  state: State,
) {
  require is_merging(contest, entries, layers)
  claim is_challenger_first(layers, layers.size, state) == contest.is_led(state)

  if layers.find_where(layer => layer.terms.matches(state)) is some(first) {
    prove is_challenger_first(layers, layers.size, state) == layers[first].is_challenger
    prove contest.is_led(state) == layers[first].is_challenger
  }
}
