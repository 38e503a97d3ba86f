// The first of `shorten`'s two checks of ranks: the edited list ranks rivals as the original does.
//
// Editing may join, share and drop rules, but each style keeps its declarations of rivals in order.
// So this only pairs them off, and looks at no state.
part proofs/after_editing

import ../cascade
import ../meaning {
  declares, have_same_ranks, ranks_alike, is_allowed, outranks, ranks_higher, wins,
}
import ../rivals { Rivals }
import ../selector { State }
import ../sheet { Property, Sheet, Style }
import ../survey { Survey }

// A declaration is number `slot` in rule number `rule`.
data Spot { rule: Size, slot: Size }

// Each style has to have just those of its declarations of rivals that won somewhere, unchanged and
// in the same order.
pub fn are_kept(before: Survey, after: Sheet) -> Bool {
  claim if result { have_same_ranks(before.sheet, after) }

  sheet = before.sheet
  rivals = Rivals.new(sheet.properties)
  if rivals.is_empty() { return true }
  is_live = before.live_declarations()
  for style in 0..sheet.styles.size {
    expected = spots(sheet, rivals, style).filter(spot => is_live[spot.rule][spot.slot])
    found = spots(after, rivals, style)
    if not are_copies(sheet, expected, after, found) { return false }
    prove has_all_winners(sheet, rivals, style, expected)
    proof pairing_keeps_ranks(before, after, rivals, style, expected, found)
  }

  true
}

// Lists the style's declarations of rivals, in the order of the file.
fn spots(sheet: Sheet, rivals: Rivals, style: Style) -> List<Spot> {
  claim is_list_for(sheet, style, result)
    and has_all_before(sheet, rivals, style, result, sheet.rules.size, 0)

  var found = List<Spot>()
  for position, rule in sheet.rules {
    if not rule.styles.has(style) { continue }
    for slot, declaration in rule.declarations {
      invariant is_list_for(sheet, style, found)
        and has_all_before(sheet, rivals, style, found, position, slot)
      invariant every spot in found { is_before(spot, Spot { rule: position, slot }) }

      if rivals.has(declaration) { found.push(Spot { rule: position, slot }) }
    }
  }

  found
}

fn are_copies(before: Sheet, expected: [Spot], after: Sheet, found: [Spot]) -> Bool {
  expected.size == found.size
    and every at, spot in expected { is_copy(before, spot, after, found[at]) }
}

fn is_copy(before: Sheet, spot: Spot, after: Sheet, twin: Spot) -> Bool {
  own = before.rules[spot.rule].declarations[spot.slot]
  other = after.rules[twin.rule].declarations[twin.slot]
  before.rules[spot.rule].selector == after.rules[twin.rule].selector
    and own.property == other.property
    and own.is_important == other.is_important
}
