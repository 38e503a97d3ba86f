import ./model
import ./parser
import ./plain/equivalence as plain

test "a damaged list passes just when the model sees no change" (
  seed: u64,
  target: u8,
  value: u8?,
) {
  before = model.random_sheet(seed)
  if before.rules.is_empty() { return }
  var after = copy before
  edit declarations = after.rules[Int(target) % before.rules.size].declarations
  if declarations.pop() is some(last) and value is some(other) {
    declarations.push(sheet.Declaration { ..last, value: other % 3 })
  }

  expected = model.all_values(before) == model.all_values(after)
  expect are_equivalent(Survey.new(before), after) == expected
  expect are_equivalent(Survey.new(after), before) == expected
}

test "a wide list without one rule passes just when the plain check passes it" (
  seed: u64,
  target: u8,
) {
  before = model.wide_sheet(seed)
  if before.rules.is_empty() { return }
  var after = copy before
  after.rules.remove(Int(target) % before.rules.size)
  expected = plain.are_equivalent(before, after)
  expect are_equivalent(Survey.new(before), after) == expected
  expect are_equivalent(Survey.new(after), before) == expected
}

test "a list with other names or constraints doesn't pass" {
  before = parser.parse("styles a conditions x, y never x and y\na when x \{ p: 1 }")
  after = each(
    Sheet { ..before, styles: ["b"] },
    Sheet { ..before, conditions: ["y", "x"] },
    Sheet { ..before, constraints: [] },
    Sheet { ..before, properties: ["q"] },
    Sheet { ..before, values: ["2"] },
  )
  expect not are_equivalent(Survey.new(before), after)
}
