part of suspects

import ../../row

spec fn lists(found: Suspects, a: Property, b: Property) -> Bool {
  (found.has(a) and found[a].has(b)) or (found.has(b) and found[b].has(a))
}

spec fn has_no_loop(found: Suspects) -> Bool {
  every property, others in found { not others.has(property) }
}

spec fn is_set_alike(was: [Entry], now: [Entry]) -> Bool {
  every state: State {
    is_unmatched(was, was.size, state) == is_unmatched(now, now.size, state)
  }
}

spec fn are_copies(before: Cascade, after: Cascade, style: Style, twins: [Twin]) -> Bool {
  every twin in twins {
    twin.was.selector == twin.now.selector
      and before.stack_at(style, twin.property).has(twin.was)
      and after.stack_at(style, twin.property).has(twin.now)
  }
}

// Each of the property's entries, in either list, is in a twin that has its reach.
spec fn has_twins(
  states: Space,
  before: Cascade,
  after: Cascade,
  style: Style,
  property: Property,
  twins: [Twin],
) -> Bool {
  was = before.stack_at(style, property)
  now = after.stack_at(style, property)
  (every at, entry in was {
    any twin in twins {
      twin.property == property and twin.was == entry and twin.old_reach.has_wins(states, was, at)
    }
  })
    and every at, entry in now {
      any twin in twins {
        twin.property == property and twin.now == entry and twin.new_reach.has_wins(states, now, at)
      }
    }
}

// The two are listed, if the second has overtaken the first where that could be seen.
spec fn has_swap(rivals: Rivals, first: Twin, second: Twin, found: Suspects) -> Bool {
  not is_above(second.now, first.now)
    or not rivals.pairs(first.property, second.property)
    or first.old_reach.is_apart_from(second.new_reach)
    or lists(found, first.property, second.property)
}

spec fn has_swaps(rivals: Rivals, twins: [Twin], found: Suspects, count: Int) -> Bool {
  every j in 0..min(count, twins.size) {
    every i in 0..j { has_swap(rivals, twins[i], twins[j], found) }
  }
}

// These are the positions of the first `count` twins, from the one that's now strongest.
spec fn is_new_order(twins: [Twin], sorted: [Size], count: Int) -> Bool {
  (every at in sorted { at < twins.size })
    and (every at in 0..count { sorted.has(at) })
    and every j in 0..sorted.size {
      every i in 0..j { not is_above(twins[sorted[j]].now, twins[sorted[i]].now) }
    }
}

proof fn twins_show_suspects(
  states: Space,
  rivals: Rivals,
  before: Cascade,
  after: Cascade,
  style: Style,
  members: [Property],
  twins: [Twin],
  found: Suspects,
) {
  require are_copies(before, after, style, twins),
    every own in members { has_twins(states, before, after, style, own, twins) }
  require has_no_loop(found), has_swaps(rivals, twins, found, twins.size)
  require every j in 0..twins.size {
    every i in 0..j { not is_above(twins[j].was, twins[i].was) }
  }

  claim are_suspects(states, rivals, before, after, style, members, found)

  prove every a in members {
    every b in members {
      every block in states.blocks {
        every place in 0..512 {
          state = states.state_at(block, place)
          not (rivals.pairs(a, b)
              and row.has(block.allowed, place)
              and leads(before.stack_at(style, a), before.stack_at(style, b), state)
              and leads(after.stack_at(style, b), after.stack_at(style, a), state))
            or lists(found, a, b)
        }
      }
    }
  }
}
