part of alignment

spec fn are_positions(found: [Size], own: [Text], names: [Text]) -> Bool {
  has_no_repeat(own)
    and has_no_repeat(names)
    and found.size == own.size
    and every at, position in found { position < names.size and names[position] == own[at] }
}

spec fn Numbering.is_for(self, sheet: Sheet, wide: Sheet) -> Bool {
  places.are_distinct(@conditions)
    and @conditions.size == sheet.conditions.size
    and (every c, w in @conditions {
      w < wide.conditions.size and wide.conditions[w] == sheet.conditions[c]
    })
    and are_positions(@properties, sheet.properties, wide.properties)
    and are_positions(@values, sheet.values, wide.values)
}

// The image has the targets of those of the first `count` conditions that are in the set.
spec fn is_moved(conditions: u32, targets: [Condition], count: Int, image: u32) -> Bool {
  every w in 0..32 {
    has_bit(image, w)
      == any c in 0..min(count, targets.size) { targets[c] == w and has_bit(conditions, c) }
  }
}

proof fn moving_keeps_count(conditions: u32, c: Condition, found: u32, target: Condition) {
  claim (conditions >> c).count_ones()
    == (conditions >> (c + 1)).count_ones() + Int(has_bit(conditions, c)) by bits
  claim has_bit(found, target)
    or (found | selector.bit(target)).count_ones() == found.count_ones() + 1 by bits
}

// Each condition is on in `own` just if it's on in `state` under its new number.
spec fn Numbering.pairs(self, own: State, state: State) -> Bool {
  every c, w in @conditions { has_bit(own, c) == has_bit(state, w) }
}

spec fn Numbering.is_selector(self, terms: Selector, image: Selector) -> Bool {
  terms.term_count() == image.term_count() and every own: State {
    every state: State {
      not @pairs(own, state) or terms.matches(own) == image.matches(state)
    }
  }
}

spec fn Numbering.is_constraint(self, constraint: Constraint, image: Constraint) -> Bool {
  every own: State {
    every state: State {
      not @pairs(own, state) or permits(constraint, own) == permits(image, state)
    }
  }
}

spec fn Numbering.is_rule(self, rule: Rule, image: Rule) -> Bool {
  image.styles == rule.styles
    and @is_selector(rule.selector, image.selector)
    and image.declarations.size == rule.declarations.size
    and every slot, one in rule.declarations {
      image.declarations[slot].is_important == one.is_important
        and @properties.get(one.property) == image.declarations[slot].property
        and @values.get(one.value) == image.declarations[slot].value
    }
}

spec fn Numbering.is_sheet(self, sheet: Sheet, wide: Sheet) -> Bool {
  @is_for(sheet, wide)
    and wide.rules.size == sheet.rules.size
    and every at, rule in sheet.rules { @is_rule(rule, wide.rules[at]) }
}

proof fn same_one_wins(sheet: Sheet, wide: Sheet, numbering: Numbering, own: State, state: State) {
  require numbering.is_sheet(sheet, wide), numbering.pairs(own, state)
  claim every style: Style {
    every property, image in numbering.properties {
      every rule: Int {
        every slot: Int {
          wins(sheet, style, property, own, rule, slot)
            == wins(wide, style, image, state, rule, slot)
        }
      }
    }
  }
}

proof fn shows_the_same(
  sheet: Sheet,
  wide: Sheet,
  numbering: Numbering,
  own: State,
  state: State,
  style: Style,
  property: Text,
) {
  require numbering.is_sheet(sheet, wide), numbering.pairs(own, state)
  claim every value: Text {
    shows(sheet, style, own, property, value) == shows(wide, style, state, property, value)
  }

  claim every other: Text {
    shows_higher(sheet, style, own, property, other)
      == shows_higher(wide, style, state, property, other)
  }

  same_one_wins(sheet, wide, numbering, own, state)
  prove every a, a_image in numbering.properties {
    every b, b_image in numbering.properties {
      ranks_higher(sheet, style, a, b, own) == ranks_higher(wide, style, a_image, b_image, state)
    }
  }

  prove every a: Int {
    every b: Int {
      if ranks_higher(wide, style, a, b, state) {
        numbering.properties.has(a) and numbering.properties.has(b)
      }
    }
  }
}

proof fn renumbering_widens(sheet: Sheet, wide: Sheet, numbering: Numbering) {
  require numbering.is_sheet(sheet, wide),
    wide.styles == sheet.styles,
    wide.constraints.size == sheet.constraints.size
  require every at, constraint in sheet.constraints {
    numbering.is_constraint(constraint, wide.constraints[at])
  }

  claim is_widening(sheet, wide)

  prove every own: State {
    every state: State {
      if is_same_state(sheet, own, wide, state) { mean_the_same(sheet, own, wide, state) }
    }
  } by {
    prove numbering.pairs(own, state)
    prove every style: Style {
      every property: Text {
        (every value: Text {
          shows(sheet, style, own, property, value) == shows(wide, style, state, property, value)
        })
          and every other: Text {
            shows_higher(sheet, style, own, property, other)
              == shows_higher(wide, style, state, property, other)
          }
      }
    } by {
      shows_the_same(sheet, wide, numbering, own, state, style, property)
    }
  }
}
