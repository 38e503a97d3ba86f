// The slow twin of src/palette.stet. It keeps a whole mask for each value.
import ./sets
import ../cascade { Entry, is_unmatched, value_in }
import ../mask { Mask }
import ../selector { State }
import ../sheet { Value }

// The allowed states, divided up by the value that a stack gives in each.
pub type Partition { pub readonly by_value: Map<Value, Mask>, pub readonly unset: Mask }

// Each entry in turn takes the states that it matches from those that are still unset.
pub fn Partition.new(allowed: Mask, stack: [Entry]) -> Partition {
  claim every state: State {
    result.unset.has(state) == (allowed.has(state) and is_unmatched(stack, stack.size, state))
  }

  claim every value, won in result.by_value {
    every state: State {
      if won.has(state) { value_in(stack, state) == value }
    }
  }

  var by_value = Map<Value, Mask>(), unset = copy allowed
  for done, entry in stack {
    invariant every state: State {
      unset.has(state) == (allowed.has(state) and is_unmatched(stack, done, state))
    }

    edit won = by_value.get_or_insert_by(entry.value, () => sets.blank(allowed))
    sets.move_to(edit unset, edit won, entry.selector)
  }

  Partition { by_value, unset }
}

// The value has to be one from the stack, or none for the states in which nothing wins.
pub fn Partition.states(self, value: Value?) -> read Mask {
  some(given) = value else return @unset
  @by_value.get(given) else panic("each of the stack's values has a mask")
}
