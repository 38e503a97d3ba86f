// A list of style rules, with the names that it declares.
import ./mask { Mask }
import ./meaning { is_allowed, no_two_are_on, permits }
import ./selector { Condition, Selector, State, max_conditions, none_matches }

// These are positions in a Sheet's lists of names.
pub type Style = Size
pub type Property = Size
pub type Value = Size

// How reports show a property that no rule sets. The parser refuses it as a value.
pub const unset_text = "(unset)"

pub data Declaration { property: Property, value: Value, is_important: Bool, line: Int }

// The styles are in rising order.
pub data Rule {
  styles: List<Style>,
  selector: Selector,
  declarations: List<Declaration>,
  line: Int,
}

pub fn Rule.shares_style(self, other: Rule) -> Bool {
  @styles.any(style => other.styles.has(style))
}

// Rules out the states that a button can't be in.
pub type Constraint = forbid(Selector) | exactly_one(List<Condition>) | at_most_one(List<Condition>)

pub type ConditionNames = List<Text> where it.size <= max_conditions

pub data Sheet {
  styles: List<Text> = [],
  conditions: ConditionNames = [],
  constraints: List<Constraint> = [],
  properties: List<Text> = [],
  values: List<Text> = [],
  rules: List<Rule> = [],
}

pub fn Sheet.all_styles(self) -> List<Style> { List.filled_by(@styles.size, style => style) }

// Returns the states that every constraint permits.
pub fn Sheet.allowed(self) -> Mask {
  claim result.words.size == mask.word_count(@conditions.size)
  claim every state: State { result.has(state) == is_allowed(self, state) }

  var allowed = Mask.full(@conditions.size)
  for constraint in @constraints { constraint.apply(edit allowed) }

  allowed
}

// Returns selectors for the states that any constraint rules out.
pub fn Sheet.forbidden(self) -> List<Selector> {
  claim every state: State {
    none_matches(result, state) == every constraint in @constraints { permits(constraint, state) }
  }

  var found = List<Selector>()
  for constraint in @constraints { found.append(constraint.forbidden()) }

  found
}

pub fn Constraint.apply(self, edit allowed: Mask) {
  claim allowed.words.size == (old allowed).words.size
  claim every state: State {
    allowed.has(state) == ((old allowed).has(state) and permits(self, state))
  }

  forbidden = @forbidden()
  for done, states in forbidden {
    invariant every state: State {
      allowed.has(state)
        == ((old allowed).has(state) and every at in 0..done { not forbidden[at].matches(state) })
    }

    _ = allowed.remove(states)
  }
}

// Returns selectors for the states that the constraint rules out.
pub fn Constraint.forbidden(self) -> List<Selector> {
  claim every state: State { none_matches(result, state) == permits(self, state) }

  match self {
    :forbid(states) => [states]
    :at_most_one(group) => pairs(group)
    :exactly_one(group) => {
      var found = pairs(group)
      found.push(all_off(group))
      found
    }
  }
}

fn all_off(group: [Condition]) -> Selector {
  claim every state: State {
    result.matches(state) == every c in group { not has_bit(state, c) }
  }

  var off = u32(0)
  for condition in group {
    prove every state: State {
      (state & (off | selector.bit(condition)) == 0)
        == (state & off == 0 and not has_bit(state, condition))
    } by bits

    off |= selector.bit(condition)
  }

  Selector { off }
}

fn both_on(first: Condition, second: Condition) -> Selector {
  claim every state: State {
    result.matches(state) == (has_bit(state, first) and has_bit(state, second))
  } by bits

  Selector { on: selector.bit(first) | selector.bit(second) }
}

fn pairs(group: [Condition]) -> List<Selector> {
  claim every state: State { none_matches(result, state) == no_two_are_on(group, state) }

  var found = List<Selector>()
  for at, first in group {
    for done, second in group[..at] {
      invariant every state: State {
        none_matches(found, state)
          == (no_two_are_on(group[..at], state)
            and every i in 0..done { not (has_bit(state, group[i]) and has_bit(state, first)) })
      }

      found.push(both_on(first, second))
    }
  }

  found
}

pub fn Sheet.declaration_count(self) -> Int { @rules.sum(rule => rule.declarations.size) }
