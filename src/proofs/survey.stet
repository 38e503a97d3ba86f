part of survey

proof fn shapes_win_as_entries_do(states: Space, stack: [Entry], shapes: [Shape], wins: [Bool]) {
  require shapes.size == stack.size, wins.size == stack.size
  require every at in 0..stack.size { states.is_shape_of(shapes[at], stack[at].selector) }
  require every at in 0..stack.size { wins[at] == wins_in(states.blocks, shapes, at) }
  claim every at in 0..stack.size {
    wins[at] == any state: State { states.has(state) and cascade.wins(stack, at, state) }
  }

  prove every at in 0..stack.size {
    every block in states.blocks {
      every place in 0..512 {
        wins_at(shapes, at, block, place)
          == (row.has(block.allowed, place)
            and cascade.wins(stack, at, states.state_at(block, place)))
      }
    }
  }
}

proof fn word_matches(terms: Selector, state: State) {
  spec false_terms = Selector { on: ~state, off: state }.word()
  claim (terms.word() & false_terms == 0) == terms.matches(state)
  claim u64.max_value() & false_terms != 0 by bits

  words_meet(terms, Selector { on: ~state, off: state })
}

proof fn words_meet(a: Selector, b: Selector) {
  claim (a.word() & b.word() == 0) == (a.on & b.on == 0 and a.off & b.off == 0) by bits
}

spec fn wins_for(sheet: Sheet, style: Int, property: Int, rule: Int, slot: Int) -> Bool {
  any state: State {
    is_allowed(sheet, state) and meaning.wins(sheet, style, property, state, rule, slot)
  }
}

// The declaration is among the winners of the first `count` stacks.
spec fn is_among_winners(survey: Survey, rule: Int, slot: Int, count: Int) -> Bool {
  any at in 0..min(count, survey.by_stack.size) {
    has_entry(survey.by_stack[at].entries, rule, slot)
  }
}

spec fn is_marked_up_to(survey: Survey, flags: [List<Bool>], count: Int) -> Bool {
  has_flag_for_each(survey.sheet, flags) and every rule in 0..flags.size {
    every slot in 0..flags[rule].size {
      flags[rule][slot] == is_among_winners(survey, rule, slot, count)
    }
  }
}

proof fn some_stack_has_winner(survey: Survey, rule: Int, slot: Int) {
  spec stacks = survey.ranked.stacks

  claim is_among_winners(survey, rule, slot, stacks.size)
    == wins_somewhere(survey.sheet, rule, slot)

  prove every at, winners in survey.by_stack {
    has_entry(winners.entries, rule, slot)
      == wins_for(survey.sheet, stacks.key_at(at).0, stacks.key_at(at).1, rule, slot)
  } by {
    winners_win(survey, stacks.key_at(at).0, stacks.key_at(at).1, winners.entries)
  }

  prove every style: Style {
    every property: Property {
      if wins_for(survey.sheet, style, property, rule, slot) {
        stacks.position((style, property)) is some(at)
          and has_entry(survey.by_stack[at].entries, rule, slot)
      }
    }
  } by {
    if not stacks.has((style, property)) {
      winners_win(survey, style, property, survey.no_winners.entries)
      unfold are_winners_of(survey.space, [], survey.no_winners.entries)
    }
  }
}

proof fn winners_win(survey: Survey, style: Style, property: Property, entries: [Entry]) {
  spec stack = survey.ranked.stack_at(style, property)

  require are_winners_of(survey.space, stack, entries)

  claim every rule: Int {
    every slot: Int {
      has_entry(entries, rule, slot) == wins_for(survey.sheet, style, property, rule, slot)
    }
  }

  prove every entry in entries {
    every state: State {
      if winner(stack, state) == entry {
        meaning.wins(survey.sheet, style, property, state, entry.rule, entry.slot)
      }
    }
  } by {
    cascade.first_match_wins(survey.sheet, style, property, stack, state)
  }

  prove every rule: Int {
    every slot: Int {
      every state: State {
        if is_allowed(survey.sheet, state)
            and meaning.wins(survey.sheet, style, property, state, rule, slot) {
          has_entry(entries, rule, slot)
        }
      }
    }
  } by {
    cascade.first_match_wins(survey.sheet, style, property, stack, state)
  }
}

// The stack gives the style's value in each allowed state.
pub spec fn gives_values(sheet: Sheet, style: Style, property: Property, stack: [Entry]) -> Bool {
  every state: State {
    every value: Value {
      not is_allowed(sheet, state)
        or meaning.has_value(sheet, style, property, state, value)
          == (value_in(stack, state) == value)
    }
  }
}

pub proof fn winners_give_values(
  survey: Survey,
  style: Style,
  property: Property,
  winners: [Entry],
) {
  require are_winners_of(survey.space, survey.ranked.stack_at(style, property), winners)
  claim gives_values(survey.sheet, style, property, winners)

  stack = survey.ranked.stack_at(style, property)
  prove every state: State {
    every value: Value {
      not is_allowed(survey.sheet, state)
        or meaning.has_value(survey.sheet, style, property, state, value)
          == (value_in(winners, state) == value)
    }
  } by {
    cascade.first_match_wins(survey.sheet, style, property, stack, state)
  }
}
