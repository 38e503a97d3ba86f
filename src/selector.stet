// States, and the selectors that pick them out.
//
// A state is a number whose bit c says whether condition c is on. A mask keeps 64 states in a word,
// so a state's low six bits choose a bit, and the rest choose a word.

// Each condition doubles the size of a mask, which is 2 MB at this limit.
pub const max_conditions = 24

// How many conditions vary within one word.
pub const word_conditions = 6

pub type Condition = Int where 0 <= it < max_conditions
pub type ConditionCount = Int where 0 <= it <= max_conditions
pub type State = u32

// The conditions that have to be on, and those that have to be off, with a bit for each. A
// selector that has a condition in both matches nothing.
pub data Selector { on: u32 = 0, off: u32 = 0 }

// One condition, or its opposite.
pub data Term { condition: Condition, is_on: Bool }

// Bit b of stripes[c] says whether condition c is on in state b.
pub const stripes: [u64; word_conditions] = [
  0xaaaa_aaaa_aaaa_aaaa,
  0xcccc_cccc_cccc_cccc,
  0xf0f0_f0f0_f0f0_f0f0,
  0xff00_ff00_ff00_ff00,
  0xffff_0000_ffff_0000,
  0xffff_ffff_0000_0000,
]

pub fn bit(condition: Condition) -> u32 { u32(1) << condition }

pub fn Selector.matches(self, state: State) -> Bool { state & @on == @on and state & @off == 0 }

// The test of a whole word agrees with the test of each condition.
pub proof fn matches_each_condition(selector: Selector, state: State) {
  claim selector.matches(state) == every c in 0..32 {
    (not has_bit(selector.on, c) or has_bit(state, c))
      and not (has_bit(selector.off, c) and has_bit(state, c))
  } by bits
}

pub spec fn none_matches(selectors: [Selector], state: State) -> Bool {
  every at in 0..selectors.size { not selectors[at].matches(state) }
}

// Has a bit for each term, so that one instruction can test them all.
pub fn Selector.word(self) -> u64 { u64(@on) | (u64(@off) << 32) }

pub fn Selector.term_count(self) -> Int { @on.count_ones() + @off.count_ones() }

pub fn Selector.has(self, term: Term) -> Bool {
  (if term.is_on { @on } else { @off }) & bit(term.condition) != 0
}

pub fn Selector.plus(self, term: Term) -> Selector {
  if term.is_on {
    Selector { ..self, on: @on | bit(term.condition) }
  } else {
    Selector { ..self, off: @off | bit(term.condition) }
  }
}

// This is false if the two disagree about a condition, so that no state matches both.
pub fn Selector.overlaps(self, other: Selector) -> Bool {
  (@on & other.off) | (@off & other.on) == 0
}

pub fn Selector.without(self, condition: Condition) -> Selector {
  Selector { on: @on & ~bit(condition), off: @off & ~bit(condition) }
}

// Turns the selector's one term for this condition into its opposite.
pub fn Selector.negating(self, condition: Condition) -> Selector {
  Selector { on: @on ^ bit(condition), off: @off ^ bit(condition) }
}

// Matches where both do.
pub fn Selector.joined(self, other: Selector) -> Selector {
  Selector { on: @on | other.on, off: @off | other.off }
}

// Lists the terms in the order that their conditions were declared.
pub fn Selector.terms(self) -> List<Term> {
  var terms = List<Term>()
  for condition in 0..max_conditions {
    for is_on in [true, false] {
      term = Term { condition, is_on }
      if @has(term) { terms.push(term) }
    }
  }

  terms
}

// A selector's mask, which is never stored: each of its words is either `bits` or zero.
pub data Pattern { bits: u64, word_on: u64, word_off: u64 }

pub fn Selector.pattern(self) -> Pattern {
  var bits = u64.max_value()
  for condition in 0..word_conditions {
    if @on & bit(condition) != 0 { bits &= stripes[condition] }
    if @off & bit(condition) != 0 { bits &= ~stripes[condition] }
  }

  Pattern { bits, word_on: @on >> word_conditions, word_off: @off >> word_conditions }
}

pub inline fn Pattern.word(self, at: Size) -> u64 {
  if (~u64(at) & @word_on) | (u64(at) & @word_off) == 0 { @bits } else { 0 }
}

// A pattern has a state's bit just when its selector matches that state.
pub proof fn pattern_has_matches(selector: Selector, state: State) {
  claim has_bit(selector.pattern().word(Int(state) / 64), Int(state) % 64)
    == selector.matches(state) by bits
}
