// Ranks the declarations that compete for each property of each style.
part proofs/cascade

import ./meaning { declares, outranks }
import ./selector { Selector, State }
import ./sheet { Declaration, Property, Sheet, Style, Value }

// One comparison of these words settles any contest. From the top, they have a zero sign bit, one
// bit for `!important`, six for the number of conditions, and 56 for the rule's position.
pub type Priority = Int where it >= 0
pub type TermCount = Int where 0 <= it < 64
pub type Position = Int where 0 <= it < 1 << 56

pub fn priority(is_important: Bool, terms: TermCount, position: Position) -> Priority {
  (Int(is_important) << 62) | (terms << 56) | position
}

pub fn position_in(word: Priority) -> Position { word & ((1 << 56) - 1) }

// Importance beats more conditions, which beat a later position.
pub proof fn priority_ranks_in_order(
  a: (Bool, TermCount, Position),
  b: (Bool, TermCount, Position),
) {
  claim (priority(a.0, a.1, a.2) > priority(b.0, b.1, b.2))
    == if a.0 != b.0 { a.0 } else if a.1 != b.1 { a.1 > b.1 } else { a.2 > b.2 }
}

// A declaration, with all that's needed to rank it. It's number `slot` in rule number `rule`.
pub data Entry {
  priority: Priority,
  selector: Selector,
  value: Value,
  rule: Position,
  slot: Size,
  line: Int,
}

pub fn Entry.new(
  selector: Selector,
  declaration: Declaration,
  rule: Position,
  slot: Size,
) -> Entry {
  Entry {
    priority: priority(declaration.is_important, selector.term_count(), rule),
    selector,
    value: declaration.value,
    rule,
    slot,
    line: declaration.line,
  }
}

// Orders any two entries of a sheet, even those for different properties. Two in one rule can have
// the same priority, and then the later is above.
pub fn is_above(a: Entry, b: Entry) -> Bool {
  a.priority > b.priority or (a.priority == b.priority and a.slot > b.slot)
}

// Two entries tie if they have the same tier.
pub fn Entry.tier(self) -> Priority { @priority - @rule }

// A stack has the entries for one property of one style, strongest first. A style may set few of a
// sheet's properties, so there are stacks only for those that it does.
pub type Cascade { pub readonly stacks: Stacks }

type Stacks = Map<(Style, Property), List<Entry>>

// The stack has an entry for each of the sheet's declarations for this style and property, has no
// others, and is in order.
pub spec fn is_stack_of(sheet: Sheet, style: Int, property: Int, stack: [Entry]) -> Bool {
  opaque
  (every at in 0..stack.size { is_entry_of(sheet, style, property, stack[at]) })
    and (every rule in 0..sheet.rules.size {
      every slot in 0..sheet.rules[rule].declarations.size {
        if declares(sheet, style, property, rule, slot) { has_entry(stack, rule, slot) }
      }
    })
    and every j in 0..stack.size {
      every i in 0..j {
        not outranks(sheet, stack[j].rule, stack[j].slot, stack[i].rule, stack[i].slot)
      }
    }
}

pub spec fn has_entry(stack: [Entry], rule: Int, slot: Int) -> Bool {
  any entry in stack { entry.rule == rule and entry.slot == slot }
}

pub spec fn is_entry_of(sheet: Sheet, style: Int, property: Int, entry: Entry) -> Bool {
  if not declares(sheet, style, property, entry.rule, entry.slot) { return false }
  rule = sheet.rules[entry.rule]
  declaration = rule.declarations[entry.slot]
  entry.selector == rule.selector
    and entry.value == declaration.value
    and entry.line == declaration.line
    and rule.selector.term_count() < 64
    and entry.priority == priority(declaration.is_important, rule.selector.term_count(), entry.rule)
}

pub spec fn Cascade.stack_at(self, style: Int, property: Int) -> [Entry] {
  stack_in(@stacks, style, property)
}

spec fn stack_in(stacks: Stacks, style: Int, property: Int) -> [Entry] {
  if Size.of(style) is some(s) and Size.of(property) is some(p) and stacks.has((s, p)) {
    stacks[(s, p)]
  } else {
    []
  }
}

spec fn has_only_names_of(sheet: Sheet, stacks: Stacks) -> Bool {
  every key, _ in stacks { key.0 < sheet.styles.size and key.1 < sheet.properties.size }
}

pub spec fn Cascade.ranks(self, sheet: Sheet) -> Bool {
  has_only_names_of(sheet, @stacks) and every style: Style {
    every property: Property {
      is_stack_of(sheet, style, property, @stack_at(style, property))
    }
  }
}

pub fn Cascade.new(sheet: Sheet) -> Cascade {
  claim result.ranks(sheet)

  var stacks: Stacks = Map()
  for position, rule in sheet.rules {
    invariant has_only_names_of(sheet, stacks) and are_gathered(sheet, stacks, position - 1, 0)

    // If a rule sets a property twice, this puts the later one first, and the sort is stable.
    proof start_rule(sheet, stacks, position)
    for slot, declaration in reverse rule.declarations {
      invariant has_only_names_of(sheet, stacks) and are_gathered(sheet, stacks, position, slot)

      entry = Entry.new(rule.selector, declaration, position, slot)
      for done, style in rule.styles {
        invariant has_only_names_of(sheet, stacks)
          and is_gathering(sheet, stacks, position, slot, done)

        spec before = stacks
        push(edit stacks, sheet, style, declaration.property, entry)
        proof gather_one(sheet, before, stacks, entry, done)
      }

      proof finish_declaration(sheet, stacks, position, slot)
    }
  }

  spec gathered = stacks
  sort_each(edit stacks)

  prove every style: Style {
    every property: Property {
      is_stack_of(sheet, style, property, stack_in(stacks, style, property))
    }
  } by {
    sorting_ranks(
      sheet,
      style,
      property,
      stack_in(gathered, style, property),
      stack_in(stacks, style, property),
    )
  }

  Cascade { stacks }
}

fn push(edit stacks: Stacks, sheet: Sheet, style: Style, property: Property, entry: Entry) {
  require style < sheet.styles.size, property < sheet.properties.size

  stacks.get_or_insert((style, property), []).push(entry)
}

fn sort_each(edit stacks: Stacks) {
  claim are_sortings_of(stacks, old stacks)

  for _, edit stack in stacks { sort(edit stack) }
}

fn sort(edit stack: [Entry]) {
  claim is_sorting_of(stack, old stack)

  stack.sort_by_int(entry => -entry.priority)
}

pub fn Cascade.stack(self, style: Style, property: Property) -> [Entry] {
  claim result == @stack_at(style, property)

  @stacks.get((style, property)) else []
}

// The entry is for the one declaration that wins in this state, or is none if none applies.
pub spec fn is_winner(
  sheet: Sheet,
  style: Int,
  property: Int,
  state: State,
  found: Entry?,
) -> Bool {
  some(entry) = found else return not meaning.is_set(sheet, style, property, state)
  is_entry_of(sheet, style, property, entry) and every rule: Int {
    every slot: Int {
      meaning.wins(sheet, style, property, state, rule, slot)
        == (rule == entry.rule and slot == entry.slot)
    }
  }
}

pub fn Cascade.winner(self, style: Style, property: Property, state: State) -> Entry? {
  claim every sheet: Sheet {
    if @ranks(sheet) { is_winner(sheet, style, property, state, result) }
  } by {
    first_match_is_winner(sheet, style, property, @stack_at(style, property), state)
  }

  winner(@stack(style, property), state)
}

// None of the stack's first `count` entries matches the state.
pub spec fn is_unmatched(stack: [Entry], count: Int, state: State) -> Bool {
  every at in 0..min(count, stack.size) { not stack[at].selector.matches(state) }
}

pub spec fn wins(stack: [Entry], at: Int, state: State) -> Bool {
  0 <= at < stack.size and stack[at].selector.matches(state) and is_unmatched(stack, at, state)
}

// Returns the entry that gives the property its value in this state, or none if it's unset.
pub fn winner(stack: [Entry], state: State) -> Entry? {
  claim (result is none) == is_unmatched(stack, stack.size, state)
  claim every at in 0..stack.size {
    if wins(stack, at, state) { result == stack[at] }
  }

  stack[try stack.find_where(entry => entry.selector.matches(state))]
}

pub spec fn value_in(stack: [Entry], state: State) -> Value? { winner(stack, state)?.value }

// The stacks have the same selectors and values in the same order, wherever those were written.
pub fn are_alike(a: [Entry], b: [Entry]) -> Bool {
  claim if result {
    every state: State { value_in(a, state) == value_in(b, state) }
  }

  a.size == b.size and every at, entry in a {
    entry.selector == b[at].selector and entry.value == b[at].value
  }
}

// The first entry that matches is the declaration that wins, and no other does.
pub proof fn first_match_wins(
  sheet: Sheet,
  style: Int,
  property: Int,
  stack: [Entry],
  state: State,
) {
  require is_stack_of(sheet, style, property, stack)
  claim every rule: Int {
    every slot: Int {
      meaning.wins(sheet, style, property, state, rule, slot)
        == (winner(stack, state) is some(entry) and entry.rule == rule and entry.slot == slot)
    }
  } by {
    if stack.find_where(entry => entry.selector.matches(state)) is some(at) {
      first_wins(sheet, style, property, stack, state, at)
    }
  }

  claim if winner(stack, state) is some(entry) { is_entry_of(sheet, style, property, entry) }

  claim every value: Value {
    meaning.has_value(sheet, style, property, state, value) == (value_in(stack, state) == value)
  }
}
