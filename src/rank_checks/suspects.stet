// Finds the few rivals in a family that grouping may have swapped, for after_grouping.stet.
//
// Each entry is paired with its copy in the new list. Two properties can change places only if two
// of their entries did, and those win in the same state.
part proofs/suspects

import ../cascade { Cascade, Entry, is_above, is_unmatched }
import ../grouping/reach { Reach }
import ../rivals { Rivals }
import ../selector { State }
import ../sheet { Property, Style }
import ../space { Space }

// Each property has some of its rivals. A pair is listed under just one of the two.
pub type Suspects = Map<Property, Set<Property>>

// The first stack's winner is above each of the other's entries that matches.
pub spec fn leads(own: [Entry], rival: [Entry], state: State) -> Bool {
  any at in 0..own.size {
    cascade.wins(own, at, state) and every other in rival {
      not other.selector.matches(state) or is_above(own[at], other)
    }
  }
}

// Each member is set where it was. Of two rivals that aren't listed, the one that led in an allowed
// state isn't led by the other there now.
pub spec fn are_suspects(
  states: Space,
  rivals: Rivals,
  before: Cascade,
  after: Cascade,
  style: Style,
  members: [Property],
  found: Suspects,
) -> Bool {
  has_no_loop(found) and every a in members {
    is_set_alike(before.stack_at(style, a), after.stack_at(style, a)) and every b in members {
      not rivals.pairs(a, b) or lists(found, a, b) or every state: State {
        not (states.has(state)
          and leads(before.stack_at(style, a), before.stack_at(style, b), state)
          and leads(after.stack_at(style, b), after.stack_at(style, a), state))
      }
    }
  }
}

// An entry in the old list and its copy in the new one, with where each of them wins.
data Twin {
  property: Property,
  was: read Entry,
  now: read Entry,
  old_reach: Reach,
  new_reach: Reach,
}

// Returns none if a member's entries don't have the same selectors in both lists.
pub fn find(
  states: Space,
  rivals: Rivals,
  before: Cascade,
  after: Cascade,
  style: Style,
  members: [Property],
) -> Suspects? {
  claim if result is some(found) {
    are_suspects(states, rivals, before, after, style, members, found)
  }

  var twins = List<Twin>()
  for done, property in members {
    invariant are_copies(before, after, style, twins)
      and every own in members[..done] { has_twins(states, before, after, style, own, twins) }

    twins.append(try paired(states, before, after, style, property))
  }

  twins.sort_by(twin => (-twin.was.priority, -twin.was.slot))
  found = swapped_rivals(rivals, twins)
  proof twins_show_suspects(states, rivals, before, after, style, members, twins, found)
  found
}

fn paired(
  states: Space,
  before: Cascade,
  after: Cascade,
  style: Style,
  property: Property,
) -> List<Twin>? {
  claim if result is some(twins) {
    are_copies(before, after, style, twins)
      and has_twins(states, before, after, style, property, twins)
  }

  (was, now) = (before.stack(style, property), after.stack(style, property))
  if was.size != now.size { return none }
  (old_reaches, new_reaches) = (reach.of(states, was), reach.of(states, now))
  (olds, news) = (by_selector(was), by_selector(now))
  twins = List.filled_by(was.size, at => Twin {
    property,
    was: was[olds[at]],
    now: now[news[at]],
    old_reach: old_reaches[olds[at]],
    new_reach: new_reaches[news[at]],
  })

  if twins.all(twin => twin.was.selector == twin.now.selector) { twins } else { none }
}

// Returns the entries' positions, in an order that doesn't depend on their rules'.
fn by_selector(stack: [Entry]) -> List<Size> {
  claim result.size == stack.size and every at in result { at < stack.size }
  claim every at in 0..stack.size { result.has(at) }

  var positions: List<Size> = List.filled_by(stack.size, at => at)
  positions.sort_by(at => stack[at].selector.word())
  positions
}

// Sorts the twins from their old order to their new one by insertion, which meets each two that
// changed places, and no others.
simd fn swapped_rivals(rivals: Rivals, twins: [Twin]) -> Suspects {
  claim has_no_loop(result) and has_swaps(rivals, twins, result, twins.size)

  var found: Suspects = Map(), sorted = List<Size>()
  for at, twin in twins {
    invariant has_no_loop(found)
      and has_swaps(rivals, twins, found, at)
      and is_new_order(twins, sorted, at)

    place = sorted.partition_point(other => not is_above(twin.now, twins[other].now))
    for k in place..sorted.size {
      invariant has_no_loop(found)
        and has_swaps(rivals, twins, found, at)
        and every done in place..k { has_swap(rivals, twins[sorted[done]], twin, found) }

      other = twins[sorted[k]]
      if other.old_reach.meets(twin.new_reach)
          and rivals.are_rivals(other.property, twin.property) {
        add(edit found, other.property, twin.property)
      }
    }

    sorted.insert(place, at)
  }

  found
}

fn add(edit found: Suspects, a: Property, b: Property) {
  claim lists(found, a, b) and (a == b or not has_no_loop(old found) or has_no_loop(found))
  claim every c: Property {
    every d: Property { not lists(old found, c, d) or lists(found, c, d) }
  }

  found.get_or_insert(min(a, b), Set()).add(max(a, b))
}
