import random
import ../model { sheet_of }

test "the check refuses a move only if it changes which of two related properties is higher" {
  before = sheet_of(`all { p: 0 } b when x { p-x: 1 } all when y { p: 2 }`)
  expect are_kept(before, before)
  expect not are_kept(before, sheet_of(`b when y { p: 2 } b when x { p-x: 1 } all { p: 0 }`))
  expect are_kept(
    before,
    sheet_of(`a when y { p: 2 } b when x { p-x: 1 } b when y { p: 2 } all { p: 0 }`),
  )
}

test "the check refuses a swap of two parts of one shorthand, and a rule that's lost" {
  before = sheet_of(`b { p: 0 } a when x { p-x: 1 } all when y { p-y: 2 }`)
  expect are_kept(before, Sheet { ..before, rules: [1, 2, 0].map(at => before.rules[at]) })
  expect not are_kept(before, Sheet { ..before, rules: before.rules.reversed() })
  expect not are_kept(before, Sheet { ..before, rules: before.rules[..2] })
}

test "the check passes a reordered sheet just if the model ranks it alike" (seed: u64) {
  before = model.shorthand_sheet(seed)
  var rng = random.new(seed), after = copy before
  for _ in 0..min(after.rules.size, 1 + rng.below(4)) {
    after.rules.swap(rng.below(after.rules.size), rng.below(after.rules.size))
    if rng.below(3) == 0 {
      after.rules[rng.below(after.rules.size)].declarations.reverse()
    }
  }

  expect are_kept(before, after) == (model.all_contests(after) == model.all_contests(before))
}
