// Finds the rules and declarations that never win.
import ./grid { for_each_row }
import ./row { Row, Stamp }
import ./selector { Selector }
import ./survey { Survey, Winners }

// A declaration that wins in no allowed state of any of its rule's styles.
pub data Loser {
  slot: Size,

  // Wherever it applies, a declaration on one of these lines outranks it. They're in rising order,
  // and there are none if it applies nowhere.
  beaten_by: List<Int>,
}

// A rule that has dead declarations, or no declarations at all.
pub data Finding { rule: Size, is_whole_rule: Bool, losers: List<Loser> }

pub fn find(survey: Survey) -> List<Finding> {
  var findings = List<Finding>(), lines = List<Int>()
  var scratch = List.filled(survey.allowed.size, row.empty)
  for position, is_live in survey.live_declarations() {
    rule = survey.sheet.rules[position]
    var losers = List<Loser>()
    for slot, declaration in rule.declarations {
      if is_live[slot] { continue }
      lines.clear()
      for style in rule.styles {
        winners = survey.winners(style, declaration.property)
        add_winners_over(rule.selector, survey.allowed, winners, edit scratch, edit lines)
      }

      lines.sort()
      lines.dedup()
      losers.push(Loser { slot, beaten_by: copy lines })
    }

    is_whole_rule = losers.size == rule.declarations.size
    if is_whole_rule or losers.size > 0 {
      findings.push(Finding { rule: position, is_whole_rule, losers })
    }
  }

  findings
}

// Adds the lines of a few winners that between them match all of the loser's states. Each is the
// winner of the lowest state that's left. `states` is empty between calls.
simd fn add_winners_over(
  loser: Selector,
  allowed: [Row],
  winners: Winners,
  edit states: [Row],
  edit lines: List<Int>,
) {
  stamp = Stamp.new(loser)
  for_each_row(loser, allowed.size, at => { states[at] = stamp.inside(allowed[at]) })
  for_each_row(loser, allowed.size, at => {
    while row.first(states[at]) is some(place) {
      winner = winners.in_state(u32(512 * at + place)) else panic("something beats the loser")
      grid.remove(edit states, loser.joined(winner.selector))
      lines.push(winner.line)
    }
  })
}
