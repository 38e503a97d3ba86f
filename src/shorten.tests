import ./model
import ./parser
import ./printer

fn shortened(rules: Str) -> Text {
  short = shorten(parser.parse("styles a, b, c conditions x, y, z never x and z\n{rules}"))
  short.rules.map(rule => printer.rule_text(short, rule)).join(" ")
}

test "what's dead or changes nothing is dropped" {
  expect shortened(`a { p: 0; p: 1 } a when x { p: 1 } a when x and z { p: 2 }`) == `a { p: 1 }`
  expect shortened(`a when x and not z { p: 1 !important }`) == `a when x { p: 1 }`
  expect shortened(`a when x and y { p: 1 } a when x and not y { p: 1 }`) == `a when x { p: 1 }`
}

test "a condition or an importance stays if only its rank matters" {
  rules = each(
    `a when x and not z { p: 1 } a when y { p: 2 }`,
    `a when x { p: 1 !important } a when y { p: 2 }`,
  )
  expect shortened(rules) == rules
}

test "a rule that repeats a default stays if it shields a state from another" {
  rules = `a { p: 0 } a when x { p: 1 } a when y { p: 0 }`
  expect shortened(rules) == rules
}

test "the model gives a shortened list the same values, and it's no longer" (seed: u64) {
  original = model.random_sheet(seed)
  short = shorten(original)
  expect model.all_values(short) == model.all_values(original)
  expect short.rules.size <= original.rules.size
  expect short.declaration_count() <= original.declaration_count()
  expect dead.find(short).is_empty()
}
