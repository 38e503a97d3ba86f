part of space

spec fn has_allowed(sheet: Sheet, inner: Places, block: Block) -> Bool {
  every place in 0..512 {
    row.has(block.allowed, place) == is_allowed(sheet, state_in(inner, block, place))
  }
}

proof fn makes_block(inner: Places, on: u32, block: Block) {
  require on & inner.varying() == 0, block.false_terms == false_terms_of(inner, on)
  claim on_in(block) == on and is_block(inner, block)
}

proof fn is_within_both(on: u32, declared: u32, varying: u32) {
  require on & ~(declared & ~varying) == 0
  claim on & ~declared == 0 and on & varying == 0 by bits
}

proof fn below_limit(on: u32, inside: u32, count: ConditionCount) {
  require on & ~((u32(1) << count) - 1) == 0
  claim ((on | inside) < 1 << count) == (inside & ~((u32(1) << count) - 1) == 0) by bits
}

proof fn splits(state: u32, varying: u32, count: ConditionCount) {
  require state < 1 << count
  claim (state & ~varying) & ~(((u32(1) << count) - 1) & ~varying) == 0 by bits
  claim (state & ~varying) | (state & varying) == state by bits
}

spec fn has_subsets(found: [u32], conditions: u32) -> Bool {
  every on: u32 { found.has(on) == (on & ~conditions == 0) }
}

proof fn doubling_adds_a_condition(found: [u32], more: [u32], done: u32, c: Int) {
  require 0 <= c < 32, has_subsets(found, done), more.size == found.size
  require every at in 0..found.size { more[at] == found[at] | (u32(1) << c) }
  claim has_subsets(found + more, done | (u32(1) << c))

  bit = u32(1) << c

  prove every on: u32 {
    if on & ~(done | bit) == 0 { (found + more).has(on) }
  } by {
    one_more(on, done, c)
    prove found.has(on & ~bit)
  }
}

proof fn one_more(on: u32, done: u32, c: Int) {
  require 0 <= c < 32

  spec bit = u32(1) << c
  claim if on & ~done == 0 { on & ~(done | bit) == 0 and (on | bit) & ~(done | bit) == 0 } by bits
  claim if on & ~(done | bit) == 0 { (on & ~bit) & ~done == 0 } by bits
  claim on & ~bit == on or (on & ~bit) | bit == on by bits
}

proof fn matches_in_two_parts(terms: Selector, varying: u32, outer: u32, inner: u32) {
  require outer & varying == 0, inner & ~varying == 0
  claim terms.matches(outer | inner)
    == (terms.word() & Selector { on: ~(outer | varying), off: outer }.word() == 0
      and Selector { on: terms.on & varying, off: terms.off & varying }.matches(inner)) by bits
}
