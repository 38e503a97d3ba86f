// The slow twin of src/cover.stet. It describes one mask at a time as a short list of selectors, by
// the method of Minato and Morreale.
//
// Each call is given the states that it must match, and those that it may. It splits both on their
// highest condition, covers what needs that condition off, then what needs it on, and then the rest
// without naming it. It returns the states that its selectors match.
import random
import ./selectors
import ./sets
import ../mask { Mask }
import ../model
import ../selector { Selector, Term, stripes, word_conditions }

// Returns selectors that match just these states, of those that are allowed. No selector or term
// can be left out.
pub fn describe(states: Mask, allowed: Mask) -> List<Selector> {
  require states.words.size == allowed.words.size, states.words.size.is_power_of_two()

  var found = List<Selector>()
  may = combine(states.words, allowed.words, (wanted, possible) => wanted | ~possible)
  _ = cover_words(states.words, may, Selector {}, edit found)
  found.sort_by(terms => (terms.term_count(), terms.on, terms.off))
  found
}

fn cover_words(must: [u64], may: [u64], so_far: Selector, edit found: List<Selector>) -> List<u64> {
  if must.size == 1 {
    return [cover_word(must[0], may[0], word_conditions, so_far, edit found)]
  }

  if must.all(word => word == 0) { return List.filled(must.size, u64(0)) }
  if may.all(word => word == u64.max_value()) {
    found.push(so_far)
    return copy may
  }

  half = must.size / 2
  condition = word_conditions + half.trailing_zeros()
  var off = cover_words(
    combine(must[..half], may[half..], (a, b) => a & ~b),
    may[..half],
    so_far.plus(Term { condition, is_on: false }),
    edit found,
  )
  on = cover_words(
    combine(must[half..], may[..half], (a, b) => a & ~b),
    may[half..],
    so_far.plus(Term { condition, is_on: true }),
    edit found,
  )
  either = cover_words(
    List.filled_by(half, at => (must[at] & ~off[at]) | (must[half + at] & ~on[at])),
    combine(may[..half], may[half..], (a, b) => a & b),
    so_far,
    edit found,
  )

  off.extend(on)
  for at, word in either {
    off[at] |= word
    off[half + at] |= word
  }

  off
}

// The same within one word, where only the lowest `conditions` still make any difference.
fn cover_word(
  must: u64,
  may: u64,
  conditions: Int,
  so_far: Selector,
  edit found: List<Selector>,
) -> u64 {
  if must == 0 { return 0 }
  if may == u64.max_value() {
    found.push(so_far)
    return may
  }

  condition = conditions - 1
  (must_off, must_on) = halves(must, condition)
  (may_off, may_on) = halves(may, condition)
  when_off = so_far.plus(Term { condition, is_on: false })
  when_on = so_far.plus(Term { condition, is_on: true })
  off = cover_word(must_off & ~may_on, may_off, condition, when_off, edit found)
  on = cover_word(must_on & ~may_off, may_on, condition, when_on, edit found)
  rest = (must_off & ~off) | (must_on & ~on)
  either = cover_word(rest, may_off & may_on, condition, so_far, edit found)
  (off & ~stripes[condition]) | (on & stripes[condition]) | either
}

// Returns the word's bits with the condition off and with it on, each copied to fill a word.
fn halves(word: u64, condition: Int) -> (u64, u64) {
  off = word & ~stripes[condition]
  on = word & stripes[condition]
  (off | (off << (1 << condition)), on | (on >> (1 << condition)))
}

inline fn combine(a: [u64], b: [u64], operation: fn(u64, u64) -> u64) -> List<u64> {
  require a.size == b.size

  List.filled_by(a.size, at => operation(a[at], b[at]))
}

fn is_exact(found: [Selector], states: Mask, allowed: Mask) -> Bool {
  var rest = copy allowed, outside = copy allowed
  for terms in found { _ = rest.remove(terms) }
  sets.subtract(edit outside, states)
  rest == outside
}

test "a selector's own mask is described by that selector" {
  terms = each(Selector {}, Selector { on: 0b10 }, Selector { on: 1 << 15, off: 0b100_0001 })
  expect describe(sets.matching(Mask.full(16), terms), Mask.full(16)) == [terms]
}

test "a term that the constraints imply is left out" {
  var allowed = Mask.full(2)
  _ = allowed.remove(Selector { on: 0b11 })
  expect describe(sets.matching(allowed, Selector { on: 0b01, off: 0b10 }), allowed)
    == [Selector { on: 0b01 }]
  expect describe(sets.blank(allowed), allowed) == []
}

test "a description is exact, and has nothing to spare" (seed: u64) {
  sheet = model.random_sheet(seed)
  allowed = sheet.allowed()
  var rng = random.new(seed), states = sets.blank(allowed)
  for state in model.allowed_states(sheet) {
    is_matched = sheet.rules.count(rule => model.applies(rule.selector, state)) % 2 == 1
    if is_matched or rng.below(40) == 0 { states.words[state / 64] |= u64(1) << (state % 64) }
  }

  found = describe(states, allowed)
  for state in model.allowed_states(sheet) {
    expect found.any(terms => model.applies(terms, state)) == states.has(state)
  }

  for at, terms in found {
    expect not is_exact(found[..at] + found[at + 1..], states, allowed)
    for term in terms.terms() {
      var wider = copy found
      wider[at] = selectors.minus(terms, term)
      expect not is_exact(wider, states, allowed)
    }
  }
}
