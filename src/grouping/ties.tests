import random
import ../model
import ../parser

fn can_go_last(rules: Str) -> Bool {
  sheet = parser.parse("styles a, b conditions x, y, z never x and z\n{rules}")
  states = Space.new(sheet)
  var ties = Ties.new(sheet, states)
  ties.place(0) is none
}

test "a rule can't pass one that it ties with and has to lose to" {
  expect not can_go_last(
    each(
      `a when x { p: 1 } all when y { p: 2 }`,
      `a when x { p: 1 !important } all when y { p: 2 !important }`,
      `a when x { p: 1 } all when y { p-x: 1 }`,
      `a when x { p-x: 1 } all when y { p: 1 }`,
      `a when x { p: 1; p-x: 1 } all when y { p: 1 }`,
      `a when x { p-x: 1 } all when y { p-y: 2 } all { p: 0 }`,
      `a when x { p-x-y: 1 } all when y { p-z: 2 } b { p: 0 }`,
    )
  )
}

test "a rule can pass another if no allowed state would show it" {
  expect can_go_last(
    each(
      `a when x { p: 1 } b when y { p: 2 }`,
      `a when x { p: 1 } all when y { p: 1 }`,
      `a when x { p: 1 } all when z { p: 2 }`,
      `a when x { p: 1 } all when y { p: 2 !important }`,
      `a when x { p: 1 } all when y { p: 2 } a when x and y { p: 3 }`,
      `a when x { p-x: 1 } all { p: 2 }`,
      `a when x { p-x: 1 } all when y { p-y: 2 }`,
      `a when x { p-x: 1 } all when z { p-y: 2 } all { p: 0 }`,
      `a when x { p-x: 1 } all when y { p-y: 2 } all { p: 0 } a when x and y { p-y: 3 }`,
      `a when x { p-: 1 } all when y { p: 2 } all { p-x: 0 }`,
      `a when x { p-x: 1 } all when y { p: 2 } a when x and y { p: 3 }`,
      `a when x { p: 1; p-x: 1 } all when y { p-x: 1 }`,
    )
  )
}

test "a rule is refused just if the model sees it move, whatever is placed" (seed: u64) {
  sheet = model.without_repeats(model.shorthand_sheet(seed))
  var rng = random.new(seed)
  states = Space.new(sheet)
  meaning = (model.all_values(sheet), model.all_contests(sheet))
  var ties = Ties.new(sheet, states), left = model.numbers(sheet.rules.size), placed = List<Size>()
  for _ in 0..min(left.size, 12) {
    position = left[rng.below(left.size)]
    others = left.filter(other => other != position)
    moved = Sheet { ..sheet, rules: (others + [position] + placed).map(at => sheet.rules[at]) }
    is_harmless = (model.all_values(moved), model.all_contests(moved)) == meaning
    expect (ties.place(position) is none) == is_harmless
    if not is_harmless { continue }
    left = others
    placed.insert(0, position)
  }
}
