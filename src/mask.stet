// The states that a sheet's constraints allow, with one bit for each combination of conditions.
//
// The commands only start from this mask. They do their work on rows, in grid.stet and space.stet.
import ./selector { ConditionCount, Selector, State, pattern_has_matches, word_conditions }

// State s is bit s % 64 of word s / 64.
pub data Mask { words: List<u64> }

pub spec fn word_count(conditions: ConditionCount) -> Int {
  1 << max(conditions - word_conditions, 0)
}

// Returns every state of this many conditions.
pub fn Mask.full(conditions: ConditionCount) -> Mask {
  claim result.words.size == word_count(conditions)
  claim every state: State { result.has(state) == (state < 1 << conditions) }

  if conditions < word_conditions { return Mask { words: [(u64(1) << (1 << conditions)) - 1] } }

  Mask { words: List.filled(1 << (conditions - word_conditions), u64.max_value()) }
}

pub fn Mask.has(self, state: State) -> Bool {
  at = Int(state) / 64
  at < @words.size and (@words[at] >> (Int(state) % 64)) & 1 == 1
}

pub fn Mask.is_empty(self) -> Bool {
  claim if result {
    every state: State { not @has(state) }
  }

  @words.all(word => word == 0)
}

pub simd fn Mask.count(self) -> Int { @words.sum(word => word.count_ones()) }

// Removes the states that the selector matches, and returns whether there were any.
pub simd fn Mask.remove(edit self, selector: Selector) -> Bool {
  claim @words.size == (old @words).size
  claim every state: State {
    @has(state) == ((old self).has(state) and not selector.matches(state))
  }

  claim if not result { @words == old @words }

  pattern = selector.pattern()
  var removed = u64(0)
  for at in 0..@words.size {
    taken = @words[at] & pattern.word(at)
    @words[at] ^= taken
    removed |= taken
  }

  prove every state: State {
    @has(state) == ((old self).has(state) and not selector.matches(state))
  } by {
    pattern_has_matches(selector, state)
  }

  removed != 0
}
