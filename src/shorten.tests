import ./dead
import ./model
import ./parser
import ./plain/grouping as plain_grouping
import ./plain/shorten as plain
import ./printer
import ./selector { Selector }

fn survey_of(rules: Str) -> Survey {
  Survey.new(parser.parse("styles a, b, c conditions x, y, z never x and z\n{rules}"))
}

fn rules_text(of: Sheet) -> Text { of.rules.map(rule => printer.rule_text(of, rule)).join(" ") }

fn shortened(rules: Str) -> Text { rules_text(shorten(survey_of(rules))) }

test "what's dead or changes nothing is dropped" {
  expect shortened(`a { p: 0; p: 1 } a when x { p: 1 } a when x and z { p: 2 }`) == `a { p: 1 }`
  expect shortened(`a when x and not z { p: 1 !important }`) == `a when x { p: 1 }`
  expect shortened(`a when x and y { p: 1 } a when x and not y { p: 1 }`) == `a when x { p: 1 }`
}

test "a condition or an importance stays if only its rank matters" {
  rules = each(
    `a when x and not z { p: 1 } a when y { p: 2 }`,
    `a when x { p: 1 !important } a when y { p: 2 }`,
  )
  expect shortened(rules) == rules
}

test "a rule that repeats a default stays if it shields a state from another" {
  rules = `a { p: 0 } a when x { p: 1 } a when y { p: 0 }`
  expect shortened(rules) == rules
}

test "a dead default is kept in preference to a rule that repeats it" {
  expect shortened(`a { p: 0 } a when not x { p: 0 } a when x { p: 1 }`)
    == `a { p: 0 } a when x { p: 1 }`
  expect shortened(`a { p: 0 } a when not x { p: 1 } a when x { p: 0 }`)
    == `a { p: 0 } a when not x { p: 1 }`
}

test "rules are joined across styles, and within one" {
  expect shortened(`a { p: 1; q: 2 } c { q: 2; p: 1 } b { p: 1; q: 2 }`) == `all { p: 1; q: 2 }`
  expect shortened(`a { p: 1 } a when x { p: 2 } a { q: 1 }`)
    == `a { p: 1; q: 1 } a when x { p: 2 }`
}

test "a joined rule goes where it changes nothing, or isn't joined" {
  expect shortened(`a when x { p: 1 } b when y { p: 2 } b when x { p: 1 }`)
    == `b when y { p: 2 } a, b when x { p: 1 }`
  rules = `a when x { p: 1 } a, b when y { p: 2 } b when x { p: 1 }`
  expect shortened(rules) == rules
}

test "what styles repeat is shared, unless the list would have more rules than it began with" {
  rules = `a { p: 0; q: 1 } b { p: 0; q: 2 } c { p: 0; q: 3 }`
  expect shortened(rules) == rules
  expect shortened(rules + ` a {}`) == `all { p: 0 } a { q: 1 } b { q: 2 } c { q: 3 }`
}

// Gives each style its own copy of each rule, so that there's much to join and share.
test "a list that was copied and pasted keeps its values too" (seed: u64) {
  var original = model.random_sheet(seed)
  original.rules = original.rules.flat_map(rule => rule.styles.map(style => {
    own = Declaration { property: 2, value: style, is_important: false, line: rule.line }
    Rule { ..rule, styles: [style], declarations: rule.declarations + [own] }
  }))

  short = shorten(Survey.new(original))
  expect model.all_values(short) == model.all_values(original)
  expect short.rules.size <= original.rules.size
  expect short.declaration_count() <= original.declaration_count()
}

test "the model gives a shortened list the same values, and it's no longer" (seed: u64) {
  original = model.random_sheet(seed)
  short = shorten(Survey.new(original))
  expect model.all_values(short) == model.all_values(original)
  expect short.rules.size <= original.rules.size
  expect short.declaration_count() <= original.declaration_count()
  expect dead.find(Survey.new(edited(Survey.new(original)))).is_empty()
}

test "a list is shortened just as the plain version does it" (seed: u64, is_wide: Bool) {
  original = if is_wide { model.wide_sheet(seed) } else { model.random_sheet(seed) }
  expect shorten(Survey.new(original)) == plain.shorten(original)
}

fn shortened_sheet(text: Str) -> Text {
  printer.sheet_text(shorten(Survey.new(parser.parse(text))))
}

test "a shorthand keeps the rule, the importance and the place that let it beat its parts" {
  text = each(
    """
      styles primary
      conditions icon, small

      primary \{ padding: 8px }
      primary when icon \{ padding-left: 32px }
      primary when icon and small \{ padding: 8px }
      """,
    """
      styles danger
      conditions hovered

      danger \{ border-color: red !important }
      danger when hovered \{ border: 1px solid gray }
      """,
    """
      styles cta
      conditions hovered, dark

      cta when hovered \{ background-color: navy }
      cta when dark \{ background: black }
      cta when hovered \{ background-image: url(glow.png) }
      """,
  )
  expect shortened_sheet(text) == "{text}\n"
}

test "a related declaration goes only if it's dead, and others are still shortened" {
  expect shortened(
    `a { padding: 4px; color: blue } a when y { padding-left: 8px; color: blue; padding: 4px }`
      + ` a when x and z { padding: 0 }`
  ) == `a { padding: 4px; color: blue } a when y { padding-left: 8px; padding: 4px }`
  expect shortened(`a { padding-left: 0; padding: 4px } a { padding-left: 0 }`)
    == `a { padding: 4px; padding-left: 0 }`
}

test "names that only start alike aren't related" {
  expect shortened(
    `a { font-size: 14px; pad: 1px }`
      + ` a when y { font-weight: 700 !important; font-size: 14px; padding: 2px; pad: 1px }`
  ) == `a { font-size: 14px; pad: 1px } a when y { font-weight: 700; padding: 2px }`
  expect shortened(`a { p: 1 !important; p-: 2; P-q: 3 }`) == `a { p: 1; p-: 2; P-q: 3 }`
}

test "related declarations are joined and shared only where each style keeps their order" {
  expect shortened(`a { p: 1; q: 0; p-x: 2 } b { q: 0; p: 1; p-x: 2 } c { p-x: 2; p: 1; q: 0 }`)
    == `a, b { p: 1; q: 0; p-x: 2 } c { p-x: 2; p: 1; q: 0 }`
  expect rules_text(edited(survey_of(`a { p: 1 } b when y { p-x: 2 } b { p: 1 }`)))
    == `b when y { p-x: 2 } a, b { p: 1 }`
  expect shortened(`a { p: 1; p-x: 2; q: 1 } b { p: 1; p-x: 2; q: 2 } c {}`)
    == `a, b { p: 1; p-x: 2 } a { q: 1 } b { q: 2 }`
  rules = `a { p-x: 1; p: 0 } b { p-x: 2; p: 0 } c { p-x: 3; p: 0 }`
  expect shortened(rules + ` a {}`) == rules
}

test "a dead declaration makes a property related, and then goes" {
  expect shortened(`a { p: 1 !important } a when x and z { p-x: 2 }`) == `a { p: 1 !important }`
  expect shortened(`a { p: 0; p-x: 0 } a when not x { p: 0 } a when x { p: 1 }`)
    == `a { p-x: 0 } a when not x { p: 0 } a when x { p: 1 }`
}

test "a part whose name ends at the dash keeps its rank against the other parts" {
  rules = `a { p: 0; p-: 1 !important; p-x: 2 }`
  expect shortened(rules) == rules
}

test "of two related properties or two parts, the same one ranks higher when shortened" (
  seed: u64,
) {
  original = model.shorthand_sheet(seed)
  short = shorten(Survey.new(original))
  expect model.all_contests(short) == model.all_contests(original)
  expect model.all_values(short) == model.all_values(original)
}

// Lists a style's declarations of rivals, in order, if their places pass the test.
fn rivals_in(
  of: Sheet,
  style: Style,
  is_listed: fn((Size, Size)) -> Bool,
) -> List<(Selector, Setting)> {
  var found = List<(Selector, Setting)>()
  for position, rule in of.rules {
    for slot, one in rule.declarations {
      if rule.styles.has(style)
          and model.has_rival(of, one.property)
          and is_listed((position, slot)) {
        found.push((rule.selector, setting(one)))
      }
    }
  }

  found
}

test "each style keeps just its declarations of rivals that win, as they were" (seed: u64) {
  original = model.shorthand_sheet(seed)
  short = edited(Survey.new(original))
  winners = model.all_winners(original)
  for style in 0..original.styles.size {
    expect rivals_in(short, style, _ => true)
      == rivals_in(original, style, place => winners.has(place))
  }
}

test "a list with related properties is shortened just as the plain version does it" (seed: u64) {
  original = model.shorthand_sheet(seed)
  expect shorten(Survey.new(original)) == plain.shorten(original)
}

test "grouping only moves whole rules, and none past another for the same styles" (seed: u64) {
  survey = Survey.new(each(model.shorthand_sheet(seed), model.wide_sheet(seed)))
  expect plain_grouping.wholly_grouped(shorten(survey))
    == plain_grouping.wholly_grouped(edited(survey))
}

test "a rule is kept, though grouping leaves it dead" {
  original = parser.parse(
    `styles a, b conditions x, y, z never y and not x never x and z and not y`
      + ` a when x { p: 1; q: 1 } b when x { p: 1; q: 2 } all when z { p: 2 } all when y { p: 1 }`
  )
  short = shorten(Survey.new(original))
  expect rules_text(short)
    == `all when z { p: 2 } all when y { p: 1 } a when x { p: 1; q: 1 } b when x { p: 1; q: 2 }`
  expect dead.find(Survey.new(short)).map(finding => finding.rule) == [1]
}
