// Gathers a list's rules by the styles that they name, as far as that changes no value or rank.
import ./ties { Clash, Ties }
import ../cascade { Position }
import ../meaning { have_same_header }
import ../sheet { Rule, Sheet }
import ../space { Space }

// `states` has the sheet's allowed states. No rule may set a property twice.
pub fn by_style(take sheet: Sheet, states: Space) -> Sheet {
  claim have_same_header(old sheet, result) and is_permutation(result.rules, (old sheet).rules)

  places = new_positions(sheet, states)
  var numbered = List.filled_by(sheet.rules.size, at => (places[at], sheet.rules[at]))
  numbered.sort_by_int(one => one.0)
  sheet.rules = numbered.map(one => one.1)
  sheet
}

// Returns the positions of the rules that name the same styles. Groups with more styles come first,
// and ties go by the `styles` line.
fn groups_of(rules: [Rule]) -> List<List<Position>> {
  var positions: List<Position> = List.filled_by(rules.size, at => at)
  positions.sort_by(at => (-rules[at].styles.size, rules[at].styles[..]))
  positions.chunks_by(at => rules[at].styles[..]).map(group => copy group)
}

// Fills the list from the bottom. Each place gets the last rule of the latest group that can give
// it. So if the groups can all be whole and in order, they are.
fn new_positions(sheet: Sheet, states: Space) -> List<Position> {
  var groups = groups_of(sheet.rules), places: List<Position> = List.filled(sheet.rules.size, 0)
  if groups.size <= 1 { return List.filled_by(sheet.rules.size, at => at) }
  var order = Ties.new(sheet, states), unplaced = sheet.rules.size

  // A group that has rules left is either ready to be tried, or waiting for a clash to end.
  var ready = Heap.of(List.filled_by(groups.size, group => group), is_later)
  var waiting = List<(Size, Clash)>()
  while unplaced > 0 {
    group = ready.pop(is_later) else panic("the last rule that isn't placed has no clash")
    position = groups[group][groups[group].size - 1]
    if order.place(position) is some(clash) {
      waiting.push((group, clash))
      continue
    }

    unplaced -= 1
    places[position] = unplaced
    groups[group].pop()
    if groups[group].size > 0 { ready.push(group, is_later) }
    for at in reverse 0..waiting.size {
      if waiting[at].1.involves(sheet.rules[position]) {
        ready.push(waiting.swap_remove(at).0, is_later)
      }
    }
  }

  places
}

fn is_later(group: Size, other: Size) -> Bool { group > other }
