import random
import ./contrast { Difference }
import ./model
import ./parser
import ./plain/difference as plain
import ./selector { Selector }
import ./sheet { Sheet }

// The plain version's own tests compare it with the model.
fn expect_plain_answer(sheet: Sheet) {
  expect_same(
    compare_all(Survey.new(sheet), sheet.all_styles()),
    plain.compare_all(sheet, sheet.all_styles()),
  )
}

fn expect_same(found: [Comparison], expected: [plain.Comparison]) {
  expect found.map(pair => (pair.left, pair.right, pair.state_count))
    == expected.map(pair => (pair.left, pair.right, pair.state_count))
  for at, pair in found {
    listed = pair.contrasts.flat_map(contrast => contrast.differences.map(one => {
      (contrast.property, one.example, one.is_accident, selectors(contrast, one))
    }))

    expect listed == expected[at].differences.map(
      one => (one.property, one.example.state, one.is_accident, one.states)
    )
  }
}

fn selectors(contrast: Contrast, one: Difference) -> List<Selector> {
  List.filled_by(one.end - one.start, at => contrast.selector(one.start + at))
}

test "the differences are the plain version's" (seed: u64, is_wide: Bool) {
  expect_plain_answer(if is_wide { model.wide_sheet(seed) } else { model.random_sheet(seed) })
}

test "groups of any size give the plain version's differences, in its order" (seed: u64, size: u8) {
  sheet = model.random_sheet(seed, max_styles: 8)
  var rng = random.new(seed), chosen = sheet.all_styles()
  rng.shuffle(edit chosen)
  chosen.truncate(7)
  expect_same(
    compare_in_groups(Survey.new(sheet), chosen, 1 + size % 4),
    plain.compare_all(sheet, chosen),
  )
}

// It takes this many pairs for a thread to have several, so that they can share a contrast.
test "a hundred styles of a few kinds give the plain version's differences" (seed: u64) {
  set_time_limit(120s)
  var sheet = model.random_sheet(seed, max_styles: 4), rng = random.new(seed)
  originals = List.filled_by(100, _ => rng.below(sheet.styles.size))
  sheet.styles = List.filled_by(100, style => "s{style}")
  for edit rule in sheet.rules {
    rule.styles = model.numbers(100).filter(style => rule.styles.has(originals[style]))
  }

  expect_plain_answer(sheet)
}

// Each style has the same narrow rules in its own order, with too many values for one palette.
test "many values and many accidents give the plain version's differences" (seed: u64) {
  var rng = random.new(seed)
  var text = "styles a, b conditions c0, c1, c2, c3, c4, c5, c6, c7, c8, c9\n"
  var names = model.numbers(10)
  var rules = List.filled_by(30, _ => {
    rng.shuffle(edit names)
    "when c{names[0]} and c{names[1]} and not c{names[2]} and not c{names[3]} \{ p: {rng.below(40)} }"
  })

  for style in ["a", "b"] {
    rng.shuffle(edit rules)
    for rule in rules[..25] { text.add("{style} {rule}\n") }
  }

  expect_plain_answer(parser.parse(text))
}

test "each state in which the model's styles differ is listed once, and no other" (seed: u64) {
  sheet = model.random_sheet(seed)
  for pair in compare_all(Survey.new(sheet), sheet.all_styles()) {
    for state in model.allowed_states(sheet) {
      for property in 0..sheet.properties.size {
        values = [pair.left, pair.right].map(style => model.value(sheet, style, property, state))
        listed = pair.contrasts
          .filter(contrast => contrast.property == property)
          .flat_map(contrast => {
            contrast.differences.filter(
              one => selectors(contrast, one).any(terms => model.applies(terms, state))
            )
          })

        expect listed.size == Int(values[0] != values[1])
        [one] = listed else continue
        expect values
          == [pair.left, pair.right].map(style => model.value(sheet, style, property, one.example))
      }
    }
  }
}
