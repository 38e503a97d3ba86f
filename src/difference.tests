import ./model
import ./parser

fn accidents(rules: Str) -> List<Bool> {
  sheet = parser.parse("styles a, b conditions x, y\n{rules}")
  compare_all(sheet, [0, 1])[0].differences.map(difference => difference.is_accident)
}

test "the same rules in another order, or with another importance, differ by accident" {
  expect accidents("a when x \{p:1} all when y \{p:2} b when x \{p:1}") == [true]
  expect accidents("a when x \{p:1 !important} b when x \{p:1} all when y \{p:2}") == [true]
}

test "an override, or a rule that one style lacks, isn't called an accident" {
  expect accidents("all \{p:0} a when x \{p:1}") == [false]
  expect accidents("a when x \{p:1}") == [false]
}

test "styles that are written differently can be identical" {
  expect accidents("a \{p:0} a when x \{p:1} b \{p:1} b when not x \{p:0}") == []
}

// Whether one style has a declaration like the one that wins in another.
fn has_winner_of(
  sheet: Sheet,
  style: Style,
  other: Style,
  property: Property,
  state: State,
) -> Bool {
  (position, slot) = model.winner(sheet, other, property, state) else return false
  winner = sheet.rules[position]
  value = winner.declarations[slot].value
  sheet.rules.any(rule => {
    rule.styles.has(style)
      and rule.selector == winner.selector
      and rule.declarations.any(twin => twin.property == property and twin.value == value)
  })
}

test "each state in which the model's styles differ is listed once, and no other" (seed: u64) {
  sheet = model.random_sheet(seed)
  count = sheet.styles.size
  comparisons = compare_all(sheet, model.numbers(count))
  expect comparisons.size == count * (count - 1) / 2
  expect comparisons.map(comparison => comparison.state_count).is_sorted()
  for pair in comparisons {
    var differing = Set<State>()
    for state in model.allowed_states(sheet) {
      for property in 0..sheet.properties.size {
        left = model.value(sheet, pair.left, property, state)
        right = model.value(sheet, pair.right, property, state)
        listed = pair.differences.filter(difference => {
          difference.property == property
            and difference.states.any(terms => model.applies(terms, state))
        })

        expect listed.size == Int(left != right)
        [difference] = listed else continue
        differing.add(state)
        expect difference.example.left?.value == left and difference.example.right?.value == right
        expect difference.is_accident
          == (has_winner_of(sheet, pair.left, pair.right, property, state)
            and has_winner_of(sheet, pair.right, pair.left, property, state))
      }
    }

    expect pair.state_count == differing.size
  }
}

test "each difference can be seen in its example, and is counted right" (seed: u64) {
  sheet = model.random_sheet(seed)
  for pair in compare_all(sheet, model.numbers(sheet.styles.size)) {
    for difference in pair.differences {
      example = difference.example
      states = model.allowed_states(sheet)
        .filter(state => difference.states.any(terms => model.applies(terms, state)))
      expect states.first() == example.state and states.size == difference.state_count
      expect example.left?.value != example.right?.value
      for (style, winner) in [(pair.left, example.left), (pair.right, example.right)] {
        expect model.winner(sheet, style, difference.property, example.state)
          == winner.map(entry => (Size(entry.rule), entry.slot))
      }
    }
  }
}
