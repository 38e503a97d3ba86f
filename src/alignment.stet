// Numbers two sheets' names alike, so that a state, a property or a value means the same in both.
import ./selector { Condition, Selector }
import ./sheet { ConditionNames, Constraint, Declaration, Rule, Sheet }

// Both results have the first sheet's conditions, properties and values, and then the second's
// others. Each keeps its own styles. Returns none if that makes too many conditions.
pub fn align(before: Sheet, after: Sheet) -> (Sheet, Sheet)? {
  names = Sheet {
    conditions: try ConditionNames.of(united(before.conditions, after.conditions)),
    properties: united(before.properties, after.properties),
    values: united(before.values, after.values),
  }

  (renumbered(before, names), renumbered(after, names))
}

fn united(first: [Text], second: [Text]) -> List<Text> {
  var names = Set.of(first)
  names.extend(second)
  names.into_list()
}

// The new number of each of a sheet's names.
data Numbering { conditions: List<Condition>, properties: List<Size>, values: List<Size> }

fn renumbered(sheet: Sheet, names: Sheet) -> Sheet {
  numbering = Numbering {
    conditions: positions(sheet.conditions, names.conditions).map(at => Condition(at)),
    properties: positions(sheet.properties, names.properties),
    values: positions(sheet.values, names.values),
  }

  Sheet {
    ..names,
    styles: sheet.styles,
    constraints: sheet.constraints.map(constraint => numbering.constraint(constraint)),
    rules: sheet.rules.map(rule => numbering.rule(rule)),
  }
}

fn positions(own: [Text], names: [Text]) -> List<Size> {
  known = Set.of(names)
  own.map(name => known.position(name) else panic("the names include the sheet's own"))
}

fn Numbering.rule(self, rule: Rule) -> Rule {
  declarations = rule.declarations.map(one => Declaration {
    ..one,
    property: @properties[one.property],
    value: @values[one.value],
  })

  Rule { ..rule, selector: @selector(rule.selector), declarations }
}

fn Numbering.constraint(self, constraint: Constraint) -> Constraint {
  match constraint {
    :forbid(terms) => :forbid(@selector(terms))
    :exactly_one(group) => :exactly_one(group.map(condition => @conditions[condition]))
    :at_most_one(group) => :at_most_one(group.map(condition => @conditions[condition]))
  }
}

fn Numbering.selector(self, terms: Selector) -> Selector {
  Selector { on: moved(terms.on, @conditions), off: moved(terms.off, @conditions) }
}

fn moved(conditions: u32, places: [Condition]) -> u32 {
  var found = u32(0), left = conditions
  while left != 0 {
    found |= selector.bit(places[left.trailing_zeros()])
    left &= left - 1
  }

  found
}
