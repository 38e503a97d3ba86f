part of cascade

// Gathering goes forward through the rules, and backward through each one's declarations.
spec fn is_reached(rule: Int, slot: Int, position: Int, from: Int) -> Bool {
  rule < position or (rule == position and slot >= from)
}

spec fn has_later_slots_first(stack: [Entry]) -> Bool {
  every j in 0..stack.size {
    every i in 0..j {
      stack[i].rule != stack[j].rule or stack[i].slot >= stack[j].slot
    }
  }
}

// The stack has just its declarations as far as this one.
spec fn is_gathered(
  sheet: Sheet,
  style: Int,
  property: Int,
  stack: [Entry],
  position: Int,
  from: Int,
) -> Bool {
  has_later_slots_first(stack)
    and (every entry in stack {
      is_entry_of(sheet, style, property, entry)
        and is_reached(entry.rule, entry.slot, position, from)
    })
    and every rule in 0..sheet.rules.size {
      every slot in 0..sheet.rules[rule].declarations.size {
        if declares(sheet, style, property, rule, slot) and is_reached(rule, slot, position, from) {
          has_entry(stack, rule, slot)
        }
      }
    }
}

spec fn are_gathered(sheet: Sheet, stacks: Stacks, position: Int, from: Int) -> Bool {
  every style: Style {
    every property: Property {
      is_gathered(sheet, style, property, stack_in(stacks, style, property), position, from)
    }
  }
}

// The first `done` of a rule's styles have been given the declaration in this slot.
spec fn is_gathering(sheet: Sheet, stacks: Stacks, position: Int, slot: Int, done: Int) -> Bool {
  every style: Style {
    every property: Property {
      is_gathered(
        sheet,
        style,
        property,
        stack_in(stacks, style, property),
        position,
        if is_given(sheet, style, property, position, slot, done) { slot } else { slot + 1 },
      )
    }
  }
}

spec fn is_given(
  sheet: Sheet,
  style: Int,
  property: Int,
  position: Int,
  slot: Int,
  done: Int,
) -> Bool {
  declares(sheet, style, property, position, slot)
    and any at in 0..min(done, sheet.rules[position].styles.size) {
      sheet.rules[position].styles[at] == style
    }
}

proof fn start_rule(sheet: Sheet, stacks: Stacks, position: Int) {
  require 0 <= position < sheet.rules.size, are_gathered(sheet, stacks, position - 1, 0)
  claim are_gathered(sheet, stacks, position, sheet.rules[position].declarations.size)
}

proof fn gather_one(sheet: Sheet, before: Stacks, after: Stacks, entry: Entry, done: Int) {
  require entry.rule < sheet.rules.size, entry.slot < sheet.rules[entry.rule].declarations.size
  require 0 <= done < sheet.rules[entry.rule].styles.size

  spec own_style = sheet.rules[entry.rule].styles[done]
  spec own_property = sheet.rules[entry.rule].declarations[entry.slot].property

  require is_entry_of(sheet, own_style, own_property, entry)
  require is_gathering(sheet, before, entry.rule, entry.slot, done)
  require every style: Style {
    every property: Property {
      stack_in(after, style, property)
        == if style == own_style and property == own_property {
          stack_in(before, style, property) + [entry]
        } else {
          stack_in(before, style, property)
        }
    }
  }

  claim is_gathering(sheet, after, entry.rule, entry.slot, done + 1)
}

proof fn finish_declaration(sheet: Sheet, stacks: Stacks, position: Int, slot: Int) {
  require 0 <= position < sheet.rules.size
  require is_gathering(sheet, stacks, position, slot, sheet.rules[position].styles.size)
  claim are_gathered(sheet, stacks, position, slot)
}

spec fn is_sorting_of(sorted: [Entry], stack: [Entry]) -> Bool {
  (every entry in sorted { stack.has(entry) })
    and (every entry in stack { sorted.has(entry) })
    and if has_later_slots_first(stack) {
      every j in 0..sorted.size {
        every i in 0..j {
          sorted[i].priority > sorted[j].priority
            or (sorted[i].priority == sorted[j].priority
              and (sorted[i].rule != sorted[j].rule or sorted[i].slot >= sorted[j].slot))
        }
      }
    } else {
      true
    }
}

spec fn are_sortings_of(sorted: Stacks, stacks: Stacks) -> Bool {
  every key: (Style, Property) {
    sorted.has(key) == stacks.has(key)
      and if stacks.has(key) { is_sorting_of(sorted[key], stacks[key]) }
  }
}

proof fn sorting_ranks(sheet: Sheet, style: Int, property: Int, stack: [Entry], sorted: [Entry]) {
  require is_gathered(sheet, style, property, stack, sheet.rules.size - 1, 0),
    is_sorting_of(sorted, stack)
  claim is_stack_of(sheet, style, property, sorted)

  prove every j in 0..sorted.size {
    every i in 0..j {
      not outranks(sheet, sorted[j].rule, sorted[j].slot, sorted[i].rule, sorted[i].slot)
    }
  } by {
    priority_outranks(sheet, style, property, sorted[j], property, sorted[i])
  }
}

pub proof fn priority_outranks(
  sheet: Sheet,
  style: Int,
  property: Int,
  a: Entry,
  other_property: Int,
  b: Entry,
) {
  require is_entry_of(sheet, style, property, a), is_entry_of(sheet, style, other_property, b)
  claim outranks(sheet, a.rule, a.slot, b.rule, b.slot)
    == (a.priority > b.priority
      or (a.priority == b.priority and a.rule == b.rule and a.slot > b.slot))
  claim a.priority != b.priority or a.rule == b.rule

  own = (
    sheet.rules[a.rule].declarations[a.slot].is_important,
    sheet.rules[a.rule].selector.term_count(),
    a.rule,
  )
  other = (
    sheet.rules[b.rule].declarations[b.slot].is_important,
    sheet.rules[b.rule].selector.term_count(),
    b.rule,
  )
  priority_ranks_in_order(own, other)
  priority_ranks_in_order(other, own)
}

proof fn first_wins(
  sheet: Sheet,
  style: Int,
  property: Int,
  stack: [Entry],
  state: State,
  at: Int,
) {
  require is_stack_of(sheet, style, property, stack), wins(stack, at, state)
  claim meaning.wins(sheet, style, property, state, stack[at].rule, stack[at].slot)
}

pub proof fn first_match_is_winner(
  sheet: Sheet,
  style: Int,
  property: Int,
  stack: [Entry],
  state: State,
) {
  require is_stack_of(sheet, style, property, stack)
  claim is_winner(sheet, style, property, state, winner(stack, state))

  first_match_wins(sheet, style, property, stack, state)
}
