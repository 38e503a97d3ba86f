// The slow twin of src/difference.stet. It compares one pair of styles at a time, with a whole mask
// for each value.
import ./cover
import ./partition { Partition }
import ./sets
import ../cascade { Cascade, Entry }
import ../mask { Mask }
import ../model
import ../selector { Selector, State }
import ../sheet { Property, Sheet, Style, Value }

// A state in which two styles differ, with each one's winner there. None means that it's unset.
pub data Example { state: State, left: Entry?, right: Entry? }

// The states in which a property has the two values that it has in the example.
pub data Difference {
  property: Property,
  example: Example,

  // Both styles have both winners, so only their order or `!important` tells the styles apart.
  is_accident: Bool,
  state_count: Int,
  states: List<Selector>,
}

// state_count is the number of allowed states in which any property differs.
pub data Comparison { left: Style, right: Style, state_count: Int, differences: List<Difference> }

// Compares each pair of these styles, and puts the pairs that are most alike first.
pub fn compare_all(sheet: Sheet, styles: [Style]) -> List<Comparison> {
  allowed = sheet.allowed()
  ranked = Cascade.new(sheet)
  var comparisons = List<Comparison>()
  for at, left in styles {
    for right in styles[at + 1..] {
      var differing = sets.blank(allowed), differences = List<Difference>()
      for property in 0..sheet.properties.size {
        left_stack = ranked.stack(left, property)
        right_stack = ranked.stack(right, property)
        if left_stack == right_stack { continue }
        differences.append(compare(allowed, property, left_stack, right_stack, edit differing))
      }

      comparisons.push(Comparison { left, right, state_count: differing.count(), differences })
    }
  }

  comparisons.sort_by(comparison => (comparison.state_count, comparison.differences.size))
  comparisons
}

// Returns each set of states in which the stacks give one pair of different values, with accidents
// apart from the rest, and adds them all to `differing`. Each set is found from a state in it, so
// pairs that never meet cost nothing.
fn compare(
  allowed: Mask,
  property: Property,
  left: [Entry],
  right: [Entry],
  edit differing: Mask,
) -> List<Difference> {
  claim every found in result { shows_a_difference(found.example, allowed, left, right) }

  left_values = Partition.new(allowed, left)
  right_values = Partition.new(allowed, right)
  accidents =
    sets.intersection(shared_wins(allowed, left, right), shared_wins(allowed, right, left))
  var unvisited = copy allowed, differences = List<Difference>()
  while sets.first(unvisited) is some(state) {
    invariant every other: State {
      if unvisited.has(other) { allowed.has(other) }
    }

    example = Example {
      state,
      left: cascade.winner(left, state),
      right: cascade.winner(right, state),
    }

    left_value = example.left?.value
    right_value = example.right?.value
    var region = sets.intersection(left_values.states(left_value), right_values.states(right_value))
    if left_value != right_value {
      is_accident = accidents.has(state)
      if is_accident {
        region = sets.intersection(region, accidents)
      } else {
        sets.subtract(edit region, accidents)
      }

      sets.add(edit differing, region)
      differences.push(Difference {
        property,
        example,
        is_accident,
        state_count: region.count(),
        states: cover.describe(region, allowed),
      })
    }

    sets.subtract(edit unvisited, region)
  }

  differences
}

spec fn shows_a_difference(example: Example, allowed: Mask, left: [Entry], right: [Entry]) -> Bool {
  allowed.has(example.state)
    and example.left == cascade.winner(left, example.state)
    and example.right == cascade.winner(right, example.state)
    and example.left?.value != example.right?.value
}

// Returns the states whose winner is in the other stack too, with the same selector and value.
fn shared_wins(allowed: Mask, stack: [Entry], other: [Entry]) -> Mask {
  twins: Set<(Selector, Value)> = Set.of(other.map(entry => (entry.selector, entry.value)))
  var unclaimed = copy allowed, won = sets.blank(allowed)
  for entry in stack {
    if twins.has((entry.selector, entry.value)) {
      sets.move_to(edit unclaimed, edit won, entry.selector)
    } else {
      _ = unclaimed.remove(entry.selector)
    }
  }

  won
}

fn accidents(rules: Str) -> List<Bool> {
  compare_all(model.sheet_of(rules), [0, 1])[0].differences
    .map(difference => difference.is_accident)
}

test "the same rules in another order, or with another importance, differ by accident" {
  expect accidents("a when x \{p:1} all when y \{p:2} b when x \{p:1}") == [true]
  expect accidents("a when x \{p:1 !important} b when x \{p:1} all when y \{p:2}") == [true]
}

test "an override, or a rule that one style lacks, isn't called an accident" {
  expect accidents("all \{p:0} a when x \{p:1}") == [false]
  expect accidents("a when x \{p:1}") == [false]
}

test "styles that are written differently can be identical" {
  expect accidents("a \{p:0} a when x \{p:1} b \{p:1} b when not x \{p:0}") == []
}

// Whether one style has a declaration like the one that wins in another.
fn has_winner_of(
  sheet: Sheet,
  style: Style,
  other: Style,
  property: Property,
  state: State,
) -> Bool {
  (position, slot) = model.winner(sheet, other, property, state) else return false
  winner = sheet.rules[position]
  value = winner.declarations[slot].value
  sheet.rules.any(rule => {
    rule.styles.has(style)
      and rule.selector == winner.selector
      and rule.declarations.any(twin => twin.property == property and twin.value == value)
  })
}

test "each state in which the model's styles differ is listed once, and no other" (seed: u64) {
  sheet = model.random_sheet(seed)
  count = sheet.styles.size
  comparisons = compare_all(sheet, model.numbers(count))
  expect comparisons.size == count * (count - 1) / 2
  expect comparisons.map(comparison => comparison.state_count).is_sorted()
  for pair in comparisons {
    var differing = Set<State>()
    for state in model.allowed_states(sheet) {
      for property in 0..sheet.properties.size {
        left = model.value(sheet, pair.left, property, state)
        right = model.value(sheet, pair.right, property, state)
        listed = pair.differences.filter(difference => {
          difference.property == property
            and difference.states.any(terms => model.applies(terms, state))
        })

        expect listed.size == Int(left != right)
        [difference] = listed else continue
        differing.add(state)
        expect difference.example.left?.value == left and difference.example.right?.value == right
        expect difference.is_accident
          == (has_winner_of(sheet, pair.left, pair.right, property, state)
            and has_winner_of(sheet, pair.right, pair.left, property, state))
      }
    }

    expect pair.state_count == differing.size
  }
}

test "each difference can be seen in its example, and is counted right" (seed: u64) {
  sheet = model.random_sheet(seed)
  for pair in compare_all(sheet, model.numbers(sheet.styles.size)) {
    for difference in pair.differences {
      example = difference.example
      states = model.allowed_states(sheet)
        .filter(state => difference.states.any(terms => model.applies(terms, state)))
      expect states.first() == example.state and states.size == difference.state_count
      expect example.left?.value != example.right?.value
      for (style, winner) in [(pair.left, example.left), (pair.right, example.right)] {
        expect model.winner(sheet, style, difference.property, example.state)
          == winner.map(entry => (Size(entry.rule), entry.slot))
      }
    }
  }
}
