part of dead

import ../cascade

spec fn is_all_live(sheet: Sheet, rule: Int) -> Bool {
  0 <= rule < sheet.rules.size
    and sheet.rules[rule].declarations.size > 0
    and every slot in 0..sheet.rules[rule].declarations.size { wins_somewhere(sheet, rule, slot) }
}

proof fn winner_stays(
  survey: Survey,
  after: Sheet,
  style: Style,
  property: Property,
  state: State,
) {
  spec before = survey.sheet

  require is_without_dead_rules(before, after), is_allowed(before, state)

  claim every rule: Int {
    every slot: Int {
      wins(after, style, property, state, rule, slot)
        == wins(before, style, property, state, rule, slot)
    }
  }

  stack = survey.ranked.stack_at(style, property)
  cascade.first_match_is_winner(before, style, property, stack, state)
  if cascade.winner(stack, state) is some(entry) {
    prove wins(before, style, property, state, entry.rule, entry.slot)
    prove after.rules[entry.rule] == before.rules[entry.rule]
    prove wins(after, style, property, state, entry.rule, entry.slot)
    prove every rule: Int {
      every slot: Int {
        if wins(after, style, property, state, rule, slot) {
          rule == entry.rule and slot == entry.slot
        }
      }
    } by {
      prove not meaning.outranks(after, rule, slot, entry.rule, entry.slot)
        and not meaning.outranks(after, entry.rule, entry.slot, rule, slot)
    }
  }
}
