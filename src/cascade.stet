// Ranks the declarations that compete for each property of each style.
import ./selector { Selector, State }
import ./sheet { Declaration, Property, Sheet, Style, Value }

// One comparison of these words settles any contest. From the top, they have a zero sign bit, one
// bit for `!important`, six for the number of conditions, and 56 for the rule's position.
pub type Priority = Int
pub type TermCount = Int where 0 <= it < 64
pub type Position = Int where 0 <= it < 1 << 56

pub fn priority(is_important: Bool, terms: TermCount, position: Position) -> Priority {
  (Int(is_important) << 62) | (terms << 56) | position
}

pub fn position_in(word: Priority) -> Position { word & ((1 << 56) - 1) }

// Importance beats more conditions, which beat a later position.
pub proof fn priority_ranks_in_order(
  a: (Bool, TermCount, Position),
  b: (Bool, TermCount, Position),
) {
  claim (priority(a.0, a.1, a.2) > priority(b.0, b.1, b.2))
    == if a.0 != b.0 { a.0 } else if a.1 != b.1 { a.1 > b.1 } else { a.2 > b.2 }
}

// A declaration, with all that's needed to rank it. It's number `slot` in rule number `rule`.
pub data Entry {
  priority: Priority,
  selector: Selector,
  value: Value,
  rule: Position,
  slot: Size,
  line: Int,
}

pub fn Entry.new(
  selector: Selector,
  declaration: Declaration,
  rule: Position,
  slot: Size,
) -> Entry {
  Entry {
    priority: priority(declaration.is_important, selector.term_count(), rule),
    selector,
    value: declaration.value,
    rule,
    slot,
    line: declaration.line,
  }
}

// A stack has the entries for one property of one style, strongest first.
pub type Cascade { by_style: List<List<List<Entry>>> }

pub fn Cascade.new(sheet: Sheet) -> Cascade {
  var by_style = List.filled(sheet.styles.size, List.filled(sheet.properties.size, List<Entry>()))
  for position, rule in sheet.rules {
    // If a rule sets a property twice, this puts the later one first, and the sort is stable.
    for slot, declaration in reverse rule.declarations {
      entry = Entry.new(rule.selector, declaration, position, slot)
      for style in rule.styles { by_style[style][declaration.property].push(entry) }
    }
  }

  for edit stacks in by_style {
    for edit stack in stacks { stack.sort_by_int(entry => -entry.priority) }
  }

  Cascade { by_style }
}

pub fn Cascade.stack(self, style: Style, property: Property) -> [Entry] {
  @by_style[style][property]
}

pub fn Cascade.set_stack(edit self, style: Style, property: Property, take stack: List<Entry>) {
  @by_style[style][property] = stack
}

// None of the stack's first `count` entries matches the state.
pub spec fn is_unmatched(stack: [Entry], count: Int, state: State) -> Bool {
  every at in 0..min(count, stack.size) { not stack[at].selector.matches(state) }
}

pub spec fn wins(stack: [Entry], at: Int, state: State) -> Bool {
  0 <= at < stack.size and stack[at].selector.matches(state) and is_unmatched(stack, at, state)
}

// Returns the entry that gives the property its value in this state, or none if it's unset.
pub fn winner(stack: [Entry], state: State) -> Entry? {
  claim (result is none) == is_unmatched(stack, stack.size, state)
  claim every at in 0..stack.size {
    if wins(stack, at, state) { result == stack[at] }
  }

  stack[try stack.find_where(entry => entry.selector.matches(state))]
}

pub spec fn value_in(stack: [Entry], state: State) -> Value? { winner(stack, state)?.value }
