// What a sheet means, one state at a time, in the words of README.md. The claims are stated in
// these terms, so nothing here may use a mask, a priority word or a stack.
import ./selector { Condition, Selector, State }
import ./sheet { Constraint, Property, Sheet, Style, Value }

pub spec fn is_allowed(sheet: Sheet, state: State) -> Bool {
  state < 1 << sheet.conditions.size
    and every constraint in sheet.constraints { permits(constraint, state) }
}

pub spec fn permits(constraint: Constraint, state: State) -> Bool {
  match constraint {
    :forbid(terms) => not terms.matches(state)
    :at_most_one(group) => no_two_are_on(group, state)
    :exactly_one(group) => no_two_are_on(group, state) and any c in group { has_bit(state, c) }
  }
}

pub spec fn no_two_are_on(group: [Condition], state: State) -> Bool {
  every j in 0..group.size {
    every i in 0..j { not (has_bit(state, group[i]) and has_bit(state, group[j])) }
  }
}

// A declaration is named by its rule's position and its own within that rule. This says that there
// is one there, and that it's for this property of this style.
pub spec fn declares(sheet: Sheet, style: Int, property: Int, rule: Int, slot: Int) -> Bool {
  0 <= rule < sheet.rules.size
    and 0 <= slot < sheet.rules[rule].declarations.size
    and sheet.rules[rule].declarations[slot].property == property
    and any own in sheet.rules[rule].styles { own == style }
}

// Some declaration applies in this state.
pub spec fn is_set(sheet: Sheet, style: Int, property: Int, state: State) -> Bool {
  any rule in 0..sheet.rules.size {
    any slot in 0..sheet.rules[rule].declarations.size {
      declares(sheet, style, property, rule, slot) and sheet.rules[rule].selector.matches(state)
    }
  }
}

spec fn term_count(terms: Selector) -> Int { terms.on.count_ones() + terms.off.count_ones() }

// `!important` beats more conditions, which beat a later place in the file.
pub spec fn outranks(sheet: Sheet, rule: Int, slot: Int, other_rule: Int, other_slot: Int) -> Bool {
  own = sheet.rules.get(rule) else return false
  other = sheet.rules.get(other_rule) else return false
  is_important = own.declarations.get(slot)?.is_important == true
  if is_important != (other.declarations.get(other_slot)?.is_important == true) {
    return is_important
  }

  terms = term_count(own.selector)
  if terms != term_count(other.selector) { return terms > term_count(other.selector) }
  if rule != other_rule { rule > other_rule } else { slot > other_slot }
}

// The declaration applies in this state, and no other that does outranks it.
pub spec fn wins(
  sheet: Sheet,
  style: Int,
  property: Int,
  state: State,
  rule: Int,
  slot: Int,
) -> Bool {
  declares(sheet, style, property, rule, slot)
    and sheet.rules[rule].selector.matches(state)
    and every other_rule in 0..sheet.rules.size {
      every other_slot in 0..sheet.rules[other_rule].declarations.size {
        if declares(sheet, style, property, other_rule, other_slot)
            and sheet.rules[other_rule].selector.matches(state) {
          not outranks(sheet, other_rule, other_slot, rule, slot)
        }
      }
    }
}

pub spec fn wins_somewhere(sheet: Sheet, rule: Int, slot: Int) -> Bool {
  any style: Style {
    any property: Property {
      any state: State {
        is_allowed(sheet, state) and wins(sheet, style, property, state, rule, slot)
      }
    }
  }
}

pub spec fn wins_nowhere(sheet: Sheet, rule: Int) -> Bool {
  0 <= rule < sheet.rules.size and every slot in 0..sheet.rules[rule].declarations.size {
    not wins_somewhere(sheet, rule, slot)
  }
}

// The property has this value in this state. It's unset if it has none.
pub spec fn has_value(sheet: Sheet, style: Int, property: Int, state: State, value: Int) -> Bool {
  any rule in 0..sheet.rules.size {
    any slot in 0..sheet.rules[rule].declarations.size {
      wins(sheet, style, property, state, rule, slot)
        and sheet.rules[rule].declarations[slot].value == value
    }
  }
}

// The property has another value in the one style than in the other, or is unset in just one.
pub spec fn differ(sheet: Sheet, left: Int, right: Int, property: Int, state: State) -> Bool {
  any value: Value {
    has_value(sheet, left, property, state, value)
      != has_value(sheet, right, property, state, value)
  }
}

// A style's property is the same in these two states.
pub spec fn is_steady(sheet: Sheet, style: Int, property: Int, a: State, b: State) -> Bool {
  every value: Value {
    has_value(sheet, style, property, a, value) == has_value(sheet, style, property, b, value)
  }
}

// Each property of each style has the same value in both sheets in every allowed state, or is unset
// in both.
pub spec fn have_same_values(before: Sheet, after: Sheet) -> Bool {
  every style: Style {
    every property: Property { agree_on(before, after, style, property) }
  }
}

pub spec fn agree_on(before: Sheet, after: Sheet, style: Int, property: Int) -> Bool {
  every state: State {
    every value: Value {
      not is_allowed(before, state)
        or has_value(before, style, property, state, value)
          == has_value(after, style, property, state, value)
    }
  }
}

// The one name is the other followed by `-` and more.
pub spec fn extends(name: Str, stem: Str) -> Bool {
  stem.size + 1 < name.size and name[stem.size] == '-' and name.bytes[..stem.size] == stem.bytes
}

pub spec fn are_related(names: [Text], a: Int, b: Int) -> Bool {
  0 <= a < names.size
    and 0 <= b < names.size
    and (extends(names[a], names[b]) or extends(names[b], names[a]))
}

// The shorthand's name, followed by `-`, begins this one.
pub spec fn is_part(name: Str, shorthand: Str) -> Bool {
  shorthand.size < name.size
    and name[shorthand.size] == '-'
    and name.bytes[..shorthand.size] == shorthand.bytes
}

pub spec fn are_parts_of_one(names: [Text], a: Int, b: Int) -> Bool {
  0 <= a < names.size
    and 0 <= b < names.size
    and names[a] != names[b]
    and any third in names { is_part(names[a], third) and is_part(names[b], third) }
}

// Shortening has to keep these two properties' ranks.
pub spec fn are_rivals(names: [Text], a: Int, b: Int) -> Bool {
  are_related(names, a, b) or are_parts_of_one(names, a, b)
}

// Both properties are set in this state, and the first one's winner outranks the other's.
pub spec fn ranks_higher(
  sheet: Sheet,
  style: Int,
  property: Int,
  other: Int,
  state: State,
) -> Bool {
  any rule: Int {
    any slot: Int {
      wins(sheet, style, property, state, rule, slot) and any other_rule: Int {
        any other_slot: Int {
          wins(sheet, style, other, state, other_rule, other_slot)
            and outranks(sheet, rule, slot, other_rule, other_slot)
        }
      }
    }
  }
}

// Wherever two related properties, or two parts of one shorthand, are both set, the same one ranks
// higher in both sheets.
pub spec fn have_same_ranks(before: Sheet, after: Sheet) -> Bool {
  every style in 0..before.styles.size { ranks_alike(before, after, style) }
}

pub spec fn ranks_alike(before: Sheet, after: Sheet, style: Int) -> Bool {
  every a: Property {
    every b: Property {
      every state: State {
        not (are_rivals(before.properties, a, b) and is_allowed(before, state))
          or ranks_higher(before, style, a, b, state) == ranks_higher(after, style, a, b, state)
      }
    }
  }
}

// The next four are about two versions of a sheet, which number their names alike.
pub spec fn both_allow(before: Sheet, after: Sheet, state: State) -> Bool {
  is_allowed(before, state) and is_allowed(after, state)
}

// The property has another value in the partner than it had in the style, or is unset in just one.
pub spec fn value_changed(
  before: Sheet,
  style: Int,
  after: Sheet,
  partner: Int,
  property: Int,
  state: State,
) -> Bool {
  any value: Value {
    has_value(before, style, property, state, value)
      != has_value(after, partner, property, state, value)
  }
}

// Two related properties are set in both versions, and the one that ranked lower now ranks higher.
pub spec fn rank_changed(
  before: Sheet,
  style: Int,
  after: Sheet,
  partner: Int,
  higher: Int,
  lower: Int,
  state: State,
) -> Bool {
  are_related(before.properties, higher, lower)
    and ranks_higher(before, style, lower, higher, state)
    and ranks_higher(after, partner, higher, lower, state)
}

pub spec fn is_unchanged(before: Sheet, style: Int, after: Sheet, partner: Int) -> Bool {
  every state: State {
    every property: Property {
      not both_allow(before, after, state)
        or (not value_changed(before, style, after, partner, property, state)
          and every lower: Property {
            not rank_changed(before, style, after, partner, property, lower, state)
          })
    }
  }
}

// The sheets differ only in their rules.
pub spec fn have_same_header(a: Sheet, b: Sheet) -> Bool {
  a.styles == b.styles
    and a.conditions == b.conditions
    and a.constraints == b.constraints
    and a.properties == b.properties
    and a.values == b.values
}

// Like `has_value`, but by name, since a sheet that's read back may number its names differently.
pub spec fn shows(sheet: Sheet, style: Int, state: State, property: Text, value: Text) -> Bool {
  any p in 0..sheet.properties.size {
    any v in 0..sheet.values.size {
      sheet.properties[p] == property
        and sheet.values[v] == value
        and has_value(sheet, style, p, state, v)
    }
  }
}

// The sheets allow the same states, and in each of those every style shows the same.
pub spec fn look_the_same(a: Sheet, b: Sheet) -> Bool {
  a.styles == b.styles and a.conditions == b.conditions and every state: State {
    is_allowed(a, state) == is_allowed(b, state) and every style: Style {
      every property: Text {
        every value: Text {
          not is_allowed(a, state)
            or shows(a, style, state, property, value) == shows(b, style, state, property, value)
        }
      }
    }
  }
}

// Like `ranks_higher`, but by name.
pub spec fn shows_higher(
  sheet: Sheet,
  style: Int,
  state: State,
  property: Text,
  other: Text,
) -> Bool {
  any a in 0..sheet.properties.size {
    any b in 0..sheet.properties.size {
      sheet.properties[a] == property
        and sheet.properties[b] == other
        and ranks_higher(sheet, style, a, b, state)
    }
  }
}

// Each state is one of its own sheet's, and they agree about each condition that both declare.
pub spec fn is_same_state(sheet: Sheet, own: State, wide: Sheet, state: State) -> Bool {
  own < 1 << sheet.conditions.size
    and state < 1 << wide.conditions.size
    and every c, name in sheet.conditions {
      every w, other in wide.conditions { name != other or has_bit(own, c) == has_bit(state, w) }
    }
}

// The wide sheet has the other's conditions, and perhaps more, which it ignores. By name, it allows
// the same states, and gives the same values and ranks.
pub spec fn is_widening(sheet: Sheet, wide: Sheet) -> Bool {
  wide.styles == sheet.styles
    and (every name in sheet.conditions { wide.conditions.has(name) })
    and every own: State {
      every state: State {
        not is_same_state(sheet, own, wide, state) or mean_the_same(sheet, own, wide, state)
      }
    }
}

pub spec fn mean_the_same(sheet: Sheet, own: State, wide: Sheet, state: State) -> Bool {
  is_allowed(sheet, own) == is_allowed(wide, state) and every style: Style {
    every property: Text {
      (every value: Text {
        shows(sheet, style, own, property, value) == shows(wide, style, state, property, value)
      })
        and every other: Text {
          shows_higher(sheet, style, own, property, other)
            == shows_higher(wide, style, state, property, other)
        }
    }
  }
}
