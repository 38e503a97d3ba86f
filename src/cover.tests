import random
import ./model

fn is_exact(found: [Selector], states: Mask, allowed: Mask) -> Bool {
  var rest = copy allowed, outside = copy allowed
  for terms in found { _ = rest.remove(terms) }
  outside.subtract(states)
  rest == outside
}

test "a selector's own mask is described by that selector" {
  terms = each(Selector {}, Selector { on: 0b10 }, Selector { on: 1 << 15, off: 0b100_0001 })
  expect describe(Mask.full(16).matching(terms), Mask.full(16)) == [terms]
}

test "a term that the constraints imply is left out" {
  var allowed = Mask.full(2)
  _ = allowed.remove(Selector { on: 0b11 })
  expect describe(allowed.matching(Selector { on: 0b01, off: 0b10 }), allowed)
    == [Selector { on: 0b01 }]
  expect describe(allowed.blank(), allowed) == []
}

test "a description is exact, and has nothing to spare" (seed: u64) {
  sheet = model.random_sheet(seed)
  allowed = sheet.allowed()
  var rng = random.new(seed), states = allowed.blank()
  for state in model.allowed_states(sheet) {
    is_matched = sheet.rules.count(rule => model.applies(rule.selector, state)) % 2 == 1
    if is_matched or rng.below(40) == 0 { states.words[state / 64] |= u64(1) << (state % 64) }
  }

  found = describe(states, allowed)
  for state in model.allowed_states(sheet) {
    expect found.any(terms => model.applies(terms, state)) == states.has(state)
  }

  for at, terms in found {
    expect not is_exact(found[..at] + found[at + 1..], states, allowed)
    for term in terms.terms() {
      var wider = copy found
      wider[at] = terms.minus(term)
      expect not is_exact(wider, states, allowed)
    }
  }
}
