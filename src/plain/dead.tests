// The slow twin of src/dead.stet. It subtracts each entry from a whole mask to see whether it wins.
import ./sets
import ../cascade { Cascade, Entry }
import ../mask { Mask }
import ../selector { State }
import ../sheet { Sheet }

// A declaration that wins in no allowed state of any of its rule's styles.
pub data Loser {
  slot: Size,

  // Wherever it applies, one of these outranks it. There are none if it applies nowhere.
  beaten_by: List<Entry>,
}

// A rule that has dead declarations, or no declarations at all.
pub data Finding { rule: Size, is_whole_rule: Bool, losers: List<Loser> }

pub fn find(sheet: Sheet) -> List<Finding> {
  allowed = sheet.allowed()
  ranked = Cascade.new(sheet)
  var findings = List<Finding>()
  for position, is_live in live_declarations(sheet, allowed, ranked) {
    rule = sheet.rules[position]
    var losers = List<Loser>()
    for slot, declaration in rule.declarations {
      if is_live[slot] { continue }
      var beaten_by = List<Entry>()
      for style in rule.styles {
        stack = ranked.stack(style, declaration.property)
        beaten_by.append(winners_over(sets.matching(allowed, rule.selector), stack))
      }

      losers.push(Loser { slot, beaten_by })
    }

    is_whole_rule = losers.size == rule.declarations.size
    if is_whole_rule or losers.size > 0 {
      findings.push(Finding { rule: position, is_whole_rule, losers })
    }
  }

  findings
}

// Says of each declaration of each rule whether it wins anywhere.
pub fn live_declarations(sheet: Sheet, allowed: Mask, ranked: Cascade) -> List<List<Bool>> {
  var is_live = sheet.rules.map(rule => List.filled(rule.declarations.size, false))
  for style in 0..sheet.styles.size {
    for property in 0..sheet.properties.size {
      stack = ranked.stack(style, property)
      if stack.is_empty() { continue }
      for at, wins in winning_entries(allowed, stack) {
        if wins { is_live[stack[at].rule][stack[at].slot] = true }
      }
    }
  }

  is_live
}

// Each entry in turn takes the states that it matches from those that are left.
fn winning_entries(allowed: Mask, stack: [Entry]) -> List<Bool> {
  claim result.size == stack.size

  // An entry that's said not to win is the first match in no allowed state.
  claim every at in 0..stack.size {
    result[at] or every state: State { not (allowed.has(state) and cascade.wins(stack, at, state)) }
  }

  var left = copy allowed, wins = List<Bool>()
  for done, entry in stack {
    invariant every state: State {
      left.has(state) == (allowed.has(state) and cascade.is_unmatched(stack, done, state))
    }

    wins.push(left.remove(entry.selector))
  }

  wins
}

// Returns a few entries that win in these states, and that match all of them between them.
fn winners_over(take states: Mask, stack: [Entry]) -> List<Entry> {
  var winners = List<Entry>()
  while sets.first(states) is some(state) {
    winner = cascade.winner(stack, state) else panic("the loser itself matches these states")
    _ = states.remove(winner.selector)
    winners.push(winner)
  }

  winners
}
