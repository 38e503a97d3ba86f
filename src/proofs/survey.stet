part of survey

proof fn shapes_win_as_entries_do(states: Space, stack: [Entry], shapes: [Shape], wins: [Bool]) {
  require shapes.size == stack.size, wins.size == stack.size
  require every at in 0..stack.size { states.is_shape_of(shapes[at], stack[at].selector) }
  require every at in 0..stack.size { wins[at] == wins_in(states.blocks, shapes, at) }
  claim every at in 0..stack.size {
    wins[at] == any state: State { states.has(state) and cascade.wins(stack, at, state) }
  }

  prove every at in 0..stack.size {
    every block in states.blocks {
      every place in 0..512 {
        wins_at(shapes, at, block, place)
          == (row.has(block.allowed, place)
            and cascade.wins(stack, at, states.state_at(block, place)))
      }
    }
  }
}

proof fn word_matches(terms: Selector, state: State) {
  spec false_terms = Selector { on: ~state, off: state }.word()
  claim (terms.word() & false_terms == 0) == terms.matches(state)
  claim u64.max_value() & false_terms != 0 by bits

  words_meet(terms, Selector { on: ~state, off: state })
}

proof fn words_meet(a: Selector, b: Selector) {
  claim (a.word() & b.word() == 0) == (a.on & b.on == 0 and a.off & b.off == 0) by bits
}

spec fn wins_for(sheet: Sheet, style: Int, property: Int, rule: Int, slot: Int) -> Bool {
  any state: State {
    is_allowed(sheet, state) and meaning.wins(sheet, style, property, state, rule, slot)
  }
}

// The flags are those of the earlier properties, and of this one's earlier styles.
spec fn is_marked_up_to(sheet: Sheet, flags: [List<Bool>], property: Int, style: Int) -> Bool {
  has_flag_for_each(sheet, flags) and every rule in 0..flags.size {
    every slot in 0..flags[rule].size {
      flags[rule][slot] == any p in 0..sheet.properties.size {
        any s in 0..sheet.styles.size {
          (p < property or (p == property and s < style)) and wins_for(sheet, s, p, rule, slot)
        }
      }
    }
  }
}

proof fn winners_win(survey: Survey, style: Style, property: Property, entries: [Entry]) {
  spec stack = survey.ranked.stack_at(style, property)

  require are_winners_of(survey.space, stack, entries)

  claim every rule: Int {
    every slot: Int {
      has_entry(entries, rule, slot) == wins_for(survey.sheet, style, property, rule, slot)
    }
  }

  unfold are_winners_of(survey.space, stack, entries)
  prove every entry in entries {
    every state: State {
      if winner(stack, state) == entry {
        meaning.wins(survey.sheet, style, property, state, entry.rule, entry.slot)
      }
    }
  } by {
    cascade.first_match_wins(survey.sheet, style, property, stack, state)
  }

  prove every rule: Int {
    every slot: Int {
      every state: State {
        if is_allowed(survey.sheet, state)
            and meaning.wins(survey.sheet, style, property, state, rule, slot) {
          has_entry(entries, rule, slot)
        }
      }
    }
  } by {
    cascade.first_match_wins(survey.sheet, style, property, stack, state)
  }
}
