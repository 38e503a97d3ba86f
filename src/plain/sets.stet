// Set operations on whole masks, which the slow twins in this folder are built from. No command
// uses them. This isn't a tests file, because only then are its claims proved.
import ../mask { Mask }
import ../selector { Selector, State, pattern_has_matches }

// Returns an empty mask of the same size.
pub fn blank(mask: Mask) -> Mask {
  claim result.words.size == mask.words.size
  claim every state: State { not result.has(state) }

  Mask { words: List.filled(mask.words.size, u64(0)) }
}

// Returns the lowest state. Turning off any of its conditions leads out of the mask, so it makes a
// good example.
pub fn first(mask: Mask) -> State? {
  claim if result is some(state) {
    mask.has(state)
  } else {
    every state: State { not mask.has(state) }
  }

  at = try mask.words.find_where(word => word != 0)
  u32(64 * at + mask.words[at].trailing_zeros())
}

pub fn add(edit mask: Mask, other: Mask) {
  require other.words.size == mask.words.size

  for at in 0..mask.words.size { mask.words[at] |= other.words[at] }
}

pub fn subtract(edit mask: Mask, other: Mask) {
  require other.words.size == mask.words.size
  claim mask.words.size == (old mask.words).size
  claim every state: State {
    mask.has(state) == ((old mask).has(state) and not other.has(state))
  }

  for at in 0..mask.words.size { mask.words[at] &= ~other.words[at] }
}

pub fn intersection(mask: Mask, other: Mask) -> Mask {
  require other.words.size == mask.words.size

  Mask { words: List.filled_by(mask.words.size, at => mask.words[at] & other.words[at]) }
}

// Returns the states of this mask that the selector matches.
pub fn matching(mask: Mask, selector: Selector) -> Mask {
  claim result.words.size == mask.words.size
  claim every state: State {
    result.has(state) == (mask.has(state) and selector.matches(state))
  }

  pattern = selector.pattern()
  found = Mask { words: List.filled_by(mask.words.size, at => mask.words[at] & pattern.word(at)) }
  prove every state: State {
    found.has(state) == (mask.has(state) and selector.matches(state))
  } by {
    pattern_has_matches(selector, state)
  }

  found
}

// Moves the states that the selector matches to another mask.
pub fn move_to(edit mask: Mask, edit other: Mask, selector: Selector) {
  require other.words.size == mask.words.size
  claim mask.words.size == (old mask.words).size and other.words.size == mask.words.size
  claim every state: State {
    mask.has(state) == ((old mask).has(state) and not selector.matches(state))
  }

  claim every state: State {
    other.has(state)
      == ((old other).has(state) or ((old mask).has(state) and selector.matches(state)))
  }

  pattern = selector.pattern()
  for at in 0..mask.words.size {
    invariant every i in 0..at { mask.words[i] == (old mask.words)[i] & ~pattern.word(i) }
    invariant every i in 0..at {
      other.words[i] == (old other).words[i] | ((old mask.words)[i] & pattern.word(i))
    }

    taken = mask.words[at] & pattern.word(at)
    mask.words[at] ^= taken
    other.words[at] |= taken
  }

  prove every state: State {
    mask.has(state) == ((old mask).has(state) and not selector.matches(state))
      and other.has(state)
        == ((old other).has(state) or ((old mask).has(state) and selector.matches(state)))
  } by {
    pattern_has_matches(selector, state)
  }
}
