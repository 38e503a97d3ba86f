// Sets of states, with one bit for each combination of conditions.
import ./selector { ConditionCount, Selector, State, pattern_has_matches, word_conditions }

// State s is bit s % 64 of word s / 64. Masks that are combined must have the same size.
pub data Mask { words: List<u64> }

pub spec fn word_count(conditions: ConditionCount) -> Int {
  1 << max(conditions - word_conditions, 0)
}

// Returns every state of this many conditions.
pub fn Mask.full(conditions: ConditionCount) -> Mask {
  claim result.words.size == word_count(conditions)
  claim every state: State { result.has(state) == (state < 1 << conditions) }

  if conditions < word_conditions { return Mask { words: [(u64(1) << (1 << conditions)) - 1] } }

  Mask { words: List.filled(1 << (conditions - word_conditions), u64.max_value()) }
}

// Returns an empty mask of the same size.
pub fn Mask.blank(self) -> Mask {
  claim result.words.size == @words.size
  claim every state: State { not result.has(state) }

  Mask { words: List.filled(@words.size, u64(0)) }
}

pub fn Mask.has(self, state: State) -> Bool {
  at = Int(state) / 64
  at < @words.size and (@words[at] >> (Int(state) % 64)) & 1 == 1
}

pub fn Mask.is_empty(self) -> Bool {
  claim if result {
    every state: State { not @has(state) }
  }

  @words.all(word => word == 0)
}

pub simd fn Mask.count(self) -> Int { @words.sum(word => word.count_ones()) }

// Returns the lowest state. Turning off any of its conditions leads out of the mask, so it makes a
// good example.
pub fn Mask.first(self) -> State? {
  claim if result is some(state) {
    @has(state)
  } else {
    every state: State { not @has(state) }
  }

  at = try @words.find_where(word => word != 0)
  u32(64 * at + @words[at].trailing_zeros())
}

pub simd fn Mask.add(edit self, other: Mask) {
  require other.words.size == @words.size

  for at in 0..@words.size { @words[at] |= other.words[at] }
}

pub simd fn Mask.subtract(edit self, other: Mask) {
  require other.words.size == @words.size
  claim @words.size == (old @words).size
  claim every state: State {
    @has(state) == ((old self).has(state) and not other.has(state))
  }

  for at in 0..@words.size { @words[at] &= ~other.words[at] }
}

pub simd fn Mask.intersection(self, other: Mask) -> Mask {
  require other.words.size == @words.size

  Mask { words: List.filled_by(@words.size, at => @words[at] & other.words[at]) }
}

// Returns the states of this mask that the selector matches.
pub simd fn Mask.matching(self, selector: Selector) -> Mask {
  claim result.words.size == @words.size
  claim every state: State {
    result.has(state) == (@has(state) and selector.matches(state))
  }

  pattern = selector.pattern()
  found = Mask { words: List.filled_by(@words.size, at => @words[at] & pattern.word(at)) }
  prove every state: State {
    found.has(state) == (@has(state) and selector.matches(state))
  } by {
    pattern_has_matches(selector, state)
  }

  found
}

// Removes the states that the selector matches, and returns whether there were any.
pub simd fn Mask.remove(edit self, selector: Selector) -> Bool {
  claim @words.size == (old @words).size
  claim every state: State {
    @has(state) == ((old self).has(state) and not selector.matches(state))
  }

  claim if not result { @words == old @words }

  pattern = selector.pattern()
  var removed = u64(0)
  for at in 0..@words.size {
    taken = @words[at] & pattern.word(at)
    @words[at] ^= taken
    removed |= taken
  }

  prove every state: State {
    @has(state) == ((old self).has(state) and not selector.matches(state))
  } by {
    pattern_has_matches(selector, state)
  }

  removed != 0
}

// Moves the states that the selector matches to another mask.
pub simd fn Mask.move_to(edit self, edit other: Mask, selector: Selector) {
  require other.words.size == @words.size
  claim @words.size == (old @words).size and other.words.size == @words.size
  claim every state: State {
    @has(state) == ((old self).has(state) and not selector.matches(state))
  }

  claim every state: State {
    other.has(state)
      == ((old other).has(state) or ((old self).has(state) and selector.matches(state)))
  }

  pattern = selector.pattern()
  for at in 0..@words.size {
    invariant every i in 0..at { @words[i] == (old @words)[i] & ~pattern.word(i) }
    invariant every i in 0..at {
      other.words[i] == (old other).words[i] | ((old @words)[i] & pattern.word(i))
    }

    taken = @words[at] & pattern.word(at)
    @words[at] ^= taken
    other.words[at] |= taken
  }

  prove every state: State {
    @has(state) == ((old self).has(state) and not selector.matches(state))
      and other.has(state)
        == ((old other).has(state) or ((old self).has(state) and selector.matches(state)))
  } by {
    pattern_has_matches(selector, state)
  }
}
