import ../model
import ../parser
import ../plain/grouping as plain
import ../printer

fn grouped(sheet: Sheet) -> Sheet { by_style(sheet, Space.new(sheet)) }

fn grouped_text(rules: Str) -> Text {
  sheet = grouped(parser.parse("styles a, b, c conditions x, y\n{rules}"))
  sheet.rules.map(rule => printer.rule_text(sheet, rule)).join(" ")
}

test "rules for more styles come first, and ties go by the styles line" {
  expect grouped_text(`c {} b, c {} a when y {} c, a {} b {} a {} b, a {} c, b, a {}`)
    == `all {} a, b {} a, c {} b, c {} a when y {} a {} b {} c {}`
  expect grouped_text("") == ""
}

test "a rule stays above one that it has to lose to, and the rest are still grouped" {
  expect grouped_text(
    `c { q: 1 } a { q: 2 } a when x { p: 1 } all { r: 0 } all when y { p: 2 } b { q: 3 } a { s: 1 }`
  )
    == `all { r: 0 } a { q: 2 } a when x { p: 1 } all when y { p: 2 } a { s: 1 } b { q: 3 } c { q: 1 }`
}

test "a tie can be won by another rule with the same value" {
  expect grouped_text(`a when x { p: 1 } all when y { p: 2 } all when x { p: 1 }`)
    == `all when y { p: 2 } all when x { p: 1 } a when x { p: 1 }`
}

// Has up to five styles, or else related properties. No rule sets a property twice.
fn drawn(seed: u64, has_related: Bool) -> Sheet {
  var sheet = if has_related {
    model.shorthand_sheet(seed)
  } else {
    model.random_sheet(seed, max_styles: 5)
  }

  sheet.rules.truncate(20)
  model.without_repeats(sheet)
}

test "grouping changes no value or rank, and no group's rules or their order" (
  seed: u64,
  has_related: Bool,
) {
  before = drawn(seed, has_related)
  after = grouped(before)
  expect model.all_values(after) == model.all_values(before)
  expect model.all_contests(after) == model.all_contests(before)
  expect plain.wholly_grouped(after) == plain.wholly_grouped(before)
}

test "the order is the one that's asked for, unless that would change something" (
  seed: u64,
  has_related: Bool,
) {
  before = drawn(seed, has_related)
  wanted = plain.wholly_grouped(before)
  expect (grouped(before) == wanted) == plain.mean_the_same(before, wanted)
}

test "a list is grouped just as the plain version does it" (seed: u64, has_related: Bool) {
  before = drawn(seed, has_related)
  expect grouped(before) == plain.by_style(before)
}
