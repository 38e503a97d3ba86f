// A list of style rules, with the names that it declares.
import ./mask { Mask }
import ./selector { Condition, Selector, max_conditions }

// These are positions in a Sheet's lists of names.
pub type Style = Size
pub type Property = Size
pub type Value = Size

pub data Declaration { property: Property, value: Value, is_important: Bool, line: Int }

// The styles are in rising order.
pub data Rule {
  styles: List<Style>,
  selector: Selector,
  declarations: List<Declaration>,
  line: Int,
}

// Rules out the states that a button can't be in.
pub type Constraint = forbid(Selector) | exactly_one(List<Condition>) | at_most_one(List<Condition>)

pub type ConditionNames = List<Text> where it.size <= max_conditions

pub data Sheet {
  styles: List<Text> = [],
  conditions: ConditionNames = [],
  constraints: List<Constraint> = [],
  properties: List<Text> = [],
  values: List<Text> = [],
  rules: List<Rule> = [],
}

pub fn Sheet.all_styles(self) -> List<Style> { List.filled_by(@styles.size, style => style) }

// Returns the states that every constraint permits.
pub fn Sheet.allowed(self) -> Mask {
  var allowed = Mask.full(@conditions.size)
  for constraint in @constraints { constraint.apply(edit allowed) }
  allowed
}

pub fn Constraint.apply(self, edit allowed: Mask) {
  for states in @forbidden() { _ = allowed.remove(states) }
}

// Returns selectors for the states that the constraint rules out.
pub fn Constraint.forbidden(self) -> List<Selector> {
  match self {
    :forbid(states) => [states]
    :at_most_one(group) => pairs(group)
    :exactly_one(group) => {
      var off = u32(0)
      for condition in group { off |= selector.bit(condition) }
      pairs(group) + [Selector { off }]
    }
  }
}

fn pairs(group: [Condition]) -> List<Selector> {
  var found = List<Selector>()
  for at, first in group {
    for second in group[..at] {
      found.push(Selector { on: selector.bit(first) | selector.bit(second) })
    }
  }

  found
}

pub fn Sheet.declaration_count(self) -> Int { @rules.sum(rule => rule.declarations.size) }
