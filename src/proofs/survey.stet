part of survey

proof fn shapes_win_as_entries_do(states: Space, stack: [Entry], shapes: [Shape], wins: [Bool]) {
  require shapes.size == stack.size, wins.size == stack.size
  require every at in 0..stack.size { states.is_shape_of(shapes[at], stack[at].selector) }
  require every at in 0..stack.size { wins[at] == wins_in(states.blocks, shapes, at) }
  claim every at in 0..stack.size {
    wins[at] == any state: State { states.has(state) and cascade.wins(stack, at, state) }
  }

  prove every at in 0..stack.size {
    every block in states.blocks {
      every place in 0..512 {
        wins_at(shapes, at, block, place)
          == (row.has(block.allowed, place)
            and cascade.wins(stack, at, states.state_at(block, place)))
      }
    }
  }
}

proof fn word_matches(terms: Selector, state: State) {
  spec false_terms = Selector { on: ~state, off: state }.word()
  claim (terms.word() & false_terms == 0) == terms.matches(state)
  claim u64.max_value() & false_terms != 0 by bits

  words_meet(terms, Selector { on: ~state, off: state })
}

proof fn words_meet(a: Selector, b: Selector) {
  claim (a.word() & b.word() == 0) == (a.on & b.on == 0 and a.off & b.off == 0) by bits
}
