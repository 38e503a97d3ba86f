// Numbers two sheets' names alike, so that a state, a property or a value means the same in both.
part proofs/alignment

import ./meaning {
  has_value, is_allowed, is_same_state, is_widening, mean_the_same, permits, ranks_higher, shows,
  shows_higher, wins,
}
import ./places
import ./selector { Condition, Selector, State }
import ./sheet { ConditionNames, Constraint, Declaration, Rule, Sheet, Style }
import ./transcript { are_distinct, has_no_repeat }

// Both results have the first sheet's conditions, properties and values, and then the second's
// others. Each keeps its own styles. Returns none if that makes too many conditions.
pub fn align(before: Sheet, after: Sheet) -> (Sheet, Sheet)? {
  claim if result is some((first, second)) {
    is_widening(before, first)
      and is_widening(after, second)
      and first.conditions == second.conditions
      and has_no_repeat(first.conditions)
      and first.properties == second.properties
      and has_no_repeat(first.properties)
      and first.values == second.values
      and has_no_repeat(first.values)
  }

  names = Sheet {
    conditions: try ConditionNames.of(united(before.conditions, after.conditions)),
    properties: united(before.properties, after.properties),
    values: united(before.values, after.values),
  }

  (renumbered(before, names), renumbered(after, names))
}

fn united(first: [Text], second: [Text]) -> List<Text> {
  claim has_no_repeat(result)

  var names = Set.of(first)
  names.extend(second)
  names.into_list()
}

// The new number of each of a sheet's names.
data Numbering { conditions: List<Condition>, properties: List<Size>, values: List<Size> }

fn renumbered(sheet: Sheet, names: Sheet) -> Sheet {
  proved require has_no_repeat(names.conditions),
    has_no_repeat(names.properties),
    has_no_repeat(names.values)
  claim is_widening(sheet, result)
  claim result.conditions == names.conditions
    and result.properties == names.properties
    and result.values == names.values

  numbering = Numbering {
    conditions: positions(sheet.conditions, names.conditions).map(at => Condition(at)),
    properties: positions(sheet.properties, names.properties),
    values: positions(sheet.values, names.values),
  }

  wide = Sheet {
    ..names,
    styles: sheet.styles,
    constraints: sheet.constraints.map(constraint => numbering.constraint(constraint)),
    rules: sheet.rules.map(rule => numbering.rule(rule)),
  }

  proof renumbering_widens(sheet, wide, numbering)
  wide
}

fn positions(own: [Text], names: [Text]) -> List<Size> {
  proved require has_no_repeat(names)
  require are_distinct(own)
  claim are_positions(result, own, names)

  known = Set.of(names)
  own.map(name => known.position(name) else panic("the names include the sheet's own"))
}

fn Numbering.rule(self, rule: Rule) -> Rule {
  proved require places.are_distinct(@conditions)
  claim @is_rule(rule, result)

  declarations = rule.declarations.map(one => Declaration {
    ..one,
    property: @properties[one.property],
    value: @values[one.value],
  })

  Rule { ..rule, selector: @selector(rule.selector), declarations }
}

fn Numbering.constraint(self, constraint: Constraint) -> Constraint {
  proved require places.are_distinct(@conditions)
  claim @is_constraint(constraint, result)

  match constraint {
    :forbid(terms) => :forbid(@selector(terms))
    :exactly_one(group) => :exactly_one(group.map(condition => @conditions[condition]))
    :at_most_one(group) => :at_most_one(group.map(condition => @conditions[condition]))
  }
}

fn Numbering.selector(self, terms: Selector) -> Selector {
  proved require places.are_distinct(@conditions)
  claim @is_selector(terms, result)

  image = Selector { on: moved(terms.on, @conditions), off: moved(terms.off, @conditions) }
  prove every own: State {
    every state: State {
      if @pairs(own, state) { terms.matches(own) == image.matches(state) }
    }
  } by {
    selector.matches_each_condition(terms, own)
    selector.matches_each_condition(image, state)
  }

  image
}

fn moved(conditions: u32, targets: [Condition]) -> u32 {
  require targets.size <= selector.max_conditions, conditions >> targets.size == 0
  proved require places.are_distinct(targets)
  claim is_moved(conditions, targets, targets.size, result)
  claim result.count_ones() == conditions.count_ones()

  var found = u32(0)
  for c, target in targets {
    invariant is_moved(conditions, targets, c, found)
    invariant found.count_ones() + (conditions >> c).count_ones() == conditions.count_ones()

    proof moving_keeps_count(conditions, c, found, target)
    if (conditions >> c) & 1 == 1 { found |= selector.bit(target) }
  }

  found
}
