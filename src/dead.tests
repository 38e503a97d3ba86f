import ./model
import ./parser
import ./plain/dead as plain

fn dead_positions(rules: Str) -> List<Int> {
  sheet = parser.parse("styles a, b conditions x, y, z never x and z\n{rules}")
  find(Survey.new(sheet)).filter(finding => finding.is_whole_rule).map(finding => finding.rule)
}

test "a rule can be dead though no one rule covers it" {
  expect dead_positions("a \{p:0} a when x \{p:1} a when not x \{p:2}") == [0]
}

test "a rule that wins only in a forbidden state is dead" {
  expect dead_positions("a when x \{p:0} a when x and not z \{p:1} a when x and z \{p:2}") == [0, 2]
}

test "a rule lives if it wins one property of one style, even with no effect" {
  expect dead_positions("all \{p:0} a \{p:1}") == []
  expect dead_positions("a \{p:0; q:0} a \{p:1}") == []
  expect dead_positions("a \{p:0} a when x \{p:0}") == []
}

test "just the declarations that never win in the model are dead" (seed: u64) {
  sheet = model.random_sheet(seed)
  winners = model.all_winners(sheet)
  findings = find(Survey.new(sheet))
  for position, rule in sheet.rules {
    slots = model.numbers(rule.declarations.size).filter(slot => not winners.has((position, slot)))
    finding = findings.first_where(found => found.rule == position) else {
      expect slots.is_empty() and rule.declarations.size > 0
      continue
    }

    expect finding.losers.map(loser => loser.slot) == slots
    expect finding.is_whole_rule == (slots.size == rule.declarations.size)
  }
}

test "the rules that are blamed are enough to kill a declaration" (seed: u64) {
  sheet = model.random_sheet(seed)
  for finding in find(Survey.new(sheet)) {
    for loser in finding.losers {
      var reduced = copy sheet
      for position, edit rule in reduced.rules {
        is_blamed = loser.beaten_by.has(rule.line)
        if position != finding.rule and not is_blamed { rule.declarations.clear() }
      }

      property = sheet.rules[finding.rule].declarations[loser.slot].property
      for style in sheet.rules[finding.rule].styles {
        for state in model.allowed_states(sheet) {
          expect model.winner(reduced, style, property, state) != (finding.rule, loser.slot)
        }
      }
    }
  }
}

test "a wide sheet has the plain version's findings" (seed: u64) {
  sheet = model.wide_sheet(seed)
  expect find(Survey.new(sheet)) == plain.find(sheet).map(finding => Finding {
    rule: finding.rule,
    is_whole_rule: finding.is_whole_rule,
    losers: finding.losers.map(loser => {
      Loser {
        slot: loser.slot,
        beaten_by: Set.of(loser.beaten_by.map(by => by.line)).keys().sorted(),
      }
    }),
  })
}
