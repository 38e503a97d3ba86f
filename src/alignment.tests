import ./model
import ./parser

test "the first sheet's names come first, and then the second's others" {
  before = parser.parse("styles a conditions x, y\na \{ q: 1; p: 2 }")
  after = parser.parse("styles b conditions z, y, w\nb when y and not z \{ r: 3; p: 1 }")
  (first, second) = align(before, after) else panic("there are only four conditions")
  for sheet in [first, second] {
    expect sheet.conditions == ["x", "y", "z", "w"]
    expect sheet.properties == ["q", "p", "r"] and sheet.values == ["1", "2", "3"]
  }

  expect first.rules == before.rules
  expect second.styles == ["b"] and second.rules[0].selector == Selector { on: 0b010, off: 0b100 }
}

test "two sheets can have 24 conditions between them, and no more" {
  count = each(24, 25)
  before = Sheet { conditions: List.filled_by(13, c => "c{c}") }
  after = Sheet { conditions: List.filled_by(count - 10, c => "c{10 + c}") }
  expect (align(before, after) is none) == (count == 25)
}

test "each sheet allows the same states as before, and has the same winners" (seed: u64) {
  (before, after) = model.edited_pair(seed)
  (first, second) = align(before, after) else panic("the model has few conditions")
  for (own, aligned) in [(before, first), (after, second)] {
    allowed = model.allowed_states(own)
    aligned_allowed = model.allowed_states(aligned)
    for number in 0..1 << aligned.conditions.size {
      state = u32(number)
      own_state = model.state_in(own, aligned.conditions, state)
      expect aligned_allowed.has(state) == allowed.has(own_state)
      for style in 0..own.styles.size {
        for property, name in aligned.properties {
          expect model.look_up(aligned, style, name, state)
            == model.look_up(own, style, name, own_state)
          expect own.properties.has(name) or model.value(aligned, style, property, state) is none
        }
      }
    }
  }
}
