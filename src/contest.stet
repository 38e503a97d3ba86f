// Says from two properties' entries which of them ranks higher in a state. It has no step of its
// own: rank_changes.stet and rank_checks/ both state their claims in these terms.
part proofs/contest

import ./cascade { Entry, is_above, is_entry_of, is_unmatched, winner }
import ./meaning { is_allowed, outranks, ranks_higher }
import ./selector { State }
import ./sheet { Property, Sheet, Style }
import ./survey { Survey, are_winners_of }

// One style's entries for two properties.
pub data Contest { challenger: [Entry], defender: [Entry] }

pub spec fn Contest.is_set(self, state: State) -> Bool {
  not is_unmatched(@challenger, @challenger.size, state)
    and not is_unmatched(@defender, @defender.size, state)
}

// One of the challenger's entries matches, and is above each of the defender's that does.
pub spec fn Contest.is_led(self, state: State) -> Bool {
  any own in @challenger {
    own.selector.matches(state)
      and every other in @defender { not other.selector.matches(state) or is_above(own, other) }
  }
}
