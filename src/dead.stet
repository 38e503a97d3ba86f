// Finds the rules and declarations that never win.
part proofs/dead

import ./grid { for_each_row }
import ./meaning { has_value, is_allowed, wins, wins_nowhere, wins_somewhere }
import ./row { Row, Stamp }
import ./selector { Selector, State }
import ./sheet { Property, Rule, Sheet, Style, Value }
import ./survey { Survey, Winners }

// A declaration that wins in no allowed state of any of its rule's styles.
pub data Loser {
  slot: Size,

  // Wherever it applies, a declaration on one of these lines outranks it. They're in rising order,
  // and there are none if it applies nowhere.
  beaten_by: List<Int>,
}

// A rule that has dead declarations, or no declarations at all.
pub data Finding { rule: Size, is_whole_rule: Bool, losers: List<Loser> }

pub fn find(survey: Survey) -> List<Finding> {
  // A rule is called dead only if it wins nowhere, and every rule that wins nowhere is.
  claim every rule: Size {
    (any found in result { found.rule == rule and found.is_whole_rule })
      == wins_nowhere(survey.sheet, rule)
  }

  // So is a declaration.
  claim every found in result { are_losers_of(survey.sheet, found.rule, found.losers) }
  claim every position, rule in survey.sheet.rules {
    every slot in 0..rule.declarations.size {
      wins_somewhere(survey.sheet, position, slot) or any found in result { found.rule == position }
    }
  }

  var findings = List<Finding>(), lines = List<Int>()
  var scratch = List.filled(survey.allowed.size, row.empty)
  for position, is_live in survey.live_declarations() {
    invariant every found in findings {
      are_losers_of(survey.sheet, found.rule, found.losers)
        and found.is_whole_rule == wins_nowhere(survey.sheet, found.rule)
    }

    invariant every rule in 0..position {
      is_all_live(survey.sheet, rule) or any found in findings { found.rule == rule }
    }

    rule = survey.sheet.rules[position]
    var losers = List<Loser>()
    for slot in 0..is_live.size {
      if is_live[slot] { continue }
      blame(survey, rule, rule.declarations[slot].property, edit scratch, edit lines)
      losers.push(Loser { slot, beaten_by: copy lines })
    }

    is_whole_rule = not is_live.has(true)
    prove are_losers_of(survey.sheet, position, losers)
    prove is_whole_rule == wins_nowhere(survey.sheet, position)
    if is_whole_rule or losers.size > 0 {
      findings.push(Finding { rule: position, is_whole_rule, losers })
    }
  }

  findings
}

// These are all of the rule's declarations that win nowhere, and no others.
spec fn are_losers_of(sheet: Sheet, rule: Size, losers: [Loser]) -> Bool {
  rule < sheet.rules.size
    and (every loser in losers {
      loser.slot < sheet.rules[rule].declarations.size
        and not wins_somewhere(sheet, rule, loser.slot)
    })
    and every slot in 0..sheet.rules[rule].declarations.size {
      wins_somewhere(sheet, rule, slot) or any loser in losers { loser.slot == slot }
    }
}

// No harm comes of emptying any or all of the rules that win nowhere.
pub proof fn dead_rules_can_go(survey: Survey, after: Sheet) {
  require is_without_dead_rules(survey.sheet, after)
  claim meaning.have_same_values(survey.sheet, after)

  prove every style: Style {
    every property: Property {
      every state: State {
        every value: Value {
          if is_allowed(survey.sheet, state) {
            has_value(survey.sheet, style, property, state, value)
              == has_value(after, style, property, state, value)
          }
        }
      }
    }
  } by {
    winner_stays(survey, after, style, property, state)
  }
}

spec fn is_without_dead_rules(before: Sheet, after: Sheet) -> Bool {
  after.rules.size == before.rules.size and every at, rule in after.rules {
    rule == before.rules[at] or (wins_nowhere(before, at) and rule.declarations.is_empty())
  }
}

// Sets `lines` to those that beat the rule's dead declaration of this property.
fn blame(
  survey: Survey,
  rule: Rule,
  property: Property,
  edit scratch: [Row],
  edit lines: List<Int>,
) {
  lines.clear()
  for style in rule.styles {
    winners = survey.winners(style, property)
    add_winners_over(rule.selector, survey.allowed, winners, edit scratch, edit lines)
  }

  lines.sort()
  lines.dedup()
}

// Adds the lines of a few winners that between them match all of the loser's states. Each is the
// winner of the lowest state that's left. `states` is empty between calls.
simd fn add_winners_over(
  loser: Selector,
  allowed: [Row],
  winners: Winners,
  edit states: [Row],
  edit lines: List<Int>,
) {
  stamp = Stamp.new(loser)
  for_each_row(loser, allowed.size, at => { states[at] = stamp.inside(allowed[at]) })
  for_each_row(loser, allowed.size, at => {
    while row.first(states[at]) is some(place) {
      winner = winners.in_state(u32(512 * at + place)) else panic("something beats the loser")
      grid.remove(edit states, loser.joined(winner.selector))
      lines.push(winner.line)
    }
  })
}
