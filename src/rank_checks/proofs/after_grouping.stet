part of after_grouping

spec fn is_sorted(stack: [Entry]) -> Bool {
  every j in 0..stack.size {
    every i in 0..j { not is_above(stack[j], stack[i]) }
  }
}

proof fn stack_is_sorted(sheet: Sheet, style: Style, property: Property, stack: [Entry]) {
  require is_stack_of(sheet, style, property, stack)
  claim is_sorted(stack)

  prove every j in 0..stack.size {
    every i in 0..j { not is_above(stack[j], stack[i]) }
  } by {
    cascade.priority_outranks(sheet, style, property, stack[j], property, stack[i])
  }
}

spec fn are_shapes_of(states: Space, stack: [Entry], shapes: [Shape]) -> Bool {
  shapes.size == stack.size
    and every at, shape in shapes { states.is_shape_of(shape, stack[at].selector) }
}

spec fn are_layers_of(states: Space, rival: [Entry], own: [Entry], made: [Layer]) -> Bool {
  made.size == rival.size and every at, layer in made {
    states.is_shape_of(layer.shape, rival[at].selector)
      and every k in 0..own.size { is_above(rival[at], own[k]) == (k >= layer.above) }
  }
}

spec fn Matchup.is_of(
  self,
  states: Space,
  ranked: Cascade,
  style: Style,
  own: Property,
  rivals: [Property],
) -> Bool {
  stack = ranked.stack_at(style, own)
  are_shapes_of(states, stack, @own) and @rivals.size == rivals.size and every at, rival in rivals {
    are_layers_of(states, ranked.stack_at(style, rival), stack, @rivals[at])
  }
}

// The place is allowed, and none of the first `count` shapes matches it.
spec fn is_left(block: Block, place: Place, own: [Shape], count: Int) -> Bool {
  row.has(block.allowed, place)
    and every at in 0..min(count, own.size) { not own[at].matches(block, place) }
}

spec fn are_left(block: Block, own: [Shape], left: [Row], last: Int) -> Bool {
  every count in 0..min(last + 1, left.size) {
    every place in 0..512 {
      row.has(left[count], place) == is_left(block, place, own, count)
    }
  }
}

spec fn is_matched(block: Block, place: Place, rival: [Layer], count: Int) -> Bool {
  row.has(block.allowed, place)
    and any at in 0..min(count, rival.size) { rival[at].shape.matches(block, place) }
}

// One of the first `count` layers matches, and none of the property's own that's above it does.
spec fn is_led(block: Block, place: Place, own: [Shape], rival: [Layer], count: Int) -> Bool {
  any at in 0..min(count, rival.size) {
    rival[at].shape.matches(block, place) and is_left(block, place, own, rival[at].above)
  }
}

spec fn is_higher(block: Block, place: Place, own: [Shape], rival: [Layer]) -> Bool {
  is_led(block, place, own, rival, rival.size) and not is_left(block, place, own, own.size)
}

spec fn is_lower(block: Block, place: Place, own: [Shape], rival: [Layer]) -> Bool {
  is_matched(block, place, rival, rival.size) and not is_led(block, place, own, rival, rival.size)
}

// The first `count` rivals stand alike in this block.
spec fn agree_in(block: Block, was: Matchup, now: Matchup, count: Int) -> Bool {
  every at in 0..count {
    at < was.rivals.size and at < now.rivals.size and every place in 0..512 {
      is_higher(block, place, was.own, was.rivals[at])
          == is_higher(block, place, now.own, now.rivals[at])
        and is_lower(block, place, was.own, was.rivals[at])
          == is_lower(block, place, now.own, now.rivals[at])
    }
  }
}

proof fn standing_is_rank(
  sheet: Sheet,
  states: Space,
  style: Style,
  rival: Property,
  own: Property,
  stacks: Contest,
  made: [Layer],
  shapes: [Shape],
  block: Block,
  place: Place,
) {
  spec state = states.state_at(block, place)

  require rival != own, states.blocks.has(block), row.has(block.allowed, place)
  require is_stack_of(sheet, style, rival, stacks.challenger),
    is_stack_of(sheet, style, own, stacks.defender)
  require are_shapes_of(states, stacks.defender, shapes),
    are_layers_of(states, stacks.challenger, stacks.defender, made)

  claim ranks_higher(sheet, style, rival, own, state) == is_higher(block, place, shapes, made)
  claim ranks_higher(sheet, style, own, rival, state) == is_lower(block, place, shapes, made)

  contest.stack_leader_ranks_higher(sheet, style, rival, own, stacks, state)
  prove every at in 0..shapes.size {
    shapes[at].matches(block, place) == stacks.defender[at].selector.matches(state)
  }

  prove every at in 0..made.size {
    made[at].shape.matches(block, place) == stacks.challenger[at].selector.matches(state)
  }

  prove stacks.is_led(state) == is_led(block, place, shapes, made, made.size)
}

spec fn is_pair_kept(
  before: Sheet,
  after: Sheet,
  style: Int,
  own: Int,
  rival: Int,
  state: State,
) -> Bool {
  ranks_higher(before, style, rival, own, state) == ranks_higher(after, style, rival, own, state)
    and ranks_higher(before, style, own, rival, state)
      == ranks_higher(after, style, own, rival, state)
}

// In this style, each of the rivals ranks against the property as it did.
spec fn is_kept(before: Sheet, after: Sheet, style: Int, own: Int, rivals: [Property]) -> Bool {
  every rival in rivals {
    every state: State {
      not is_allowed(before, state) or is_pair_kept(before, after, style, own, rival, state)
    }
  }
}

spec fn stacks_in(ranked: Cascade, style: Style, a: Property, b: Property) -> Contest {
  Contest { challenger: ranked.stack_at(style, a), defender: ranked.stack_at(style, b) }
}

spec fn Lists.is_valid(self) -> Bool {
  @was.ranks(@before)
    and @now.ranks(@after)
    and @rivals.has_all_of(@before.properties)
    and every state: State { @states.has(state) == is_allowed(@before, state) }
}

// In this style, each two rivals among the members rank as they did.
spec fn Lists.keeps(self, style: Style, members: [Property]) -> Bool {
  every a in members {
    every b in members {
      every state: State {
        not (@rivals.pairs(a, b) and is_allowed(@before, state))
          or is_pair_kept(@before, @after, style, a, b, state)
      }
    }
  }
}

proof fn standing_keeps_ranks(
  lists: Lists,
  style: Style,
  own: Property,
  rivals: [Property],
  was: Matchup,
  now: Matchup,
) {
  spec states = lists.states

  require lists.is_valid(), not rivals.has(own)
  require was.is_of(states, lists.was, style, own, rivals),
    now.is_of(states, lists.now, style, own, rivals)
  require every block in states.blocks { agree_in(block, was, now, rivals.size) }

  claim is_kept(lists.before, lists.after, style, own, rivals)

  prove every at, rival in rivals {
    every block in states.blocks {
      every place in 0..512 {
        if row.has(block.allowed, place) {
          is_pair_kept(lists.before, lists.after, style, own, rival, states.state_at(block, place))
        }
      }
    }
  } by {
    standing_is_rank(
      lists.before,
      states,
      style,
      rival,
      own,
      stacks_in(lists.was, style, rival, own),
      was.rivals[at],
      was.own,
      block,
      place,
    )
    standing_is_rank(
      lists.after,
      states,
      style,
      rival,
      own,
      stacks_in(lists.now, style, rival, own),
      now.rivals[at],
      now.own,
      block,
      place,
    )
  }
}

// Where both are set, one of two properties ranks higher, and its winner leads.
proof fn higher_leads(
  sheet: Sheet,
  ranked: Cascade,
  style: Style,
  a: Property,
  b: Property,
  state: State,
) {
  spec stacks = stacks_in(ranked, style, a, b)

  require ranked.ranks(sheet), a != b

  claim if ranks_higher(sheet, style, a, b, state) {
    leads(stacks.challenger, stacks.defender, state)
  }

  claim (ranks_higher(sheet, style, a, b, state) or ranks_higher(sheet, style, b, a, state))
    == stacks.is_set(state)

  contest.stack_leader_ranks_higher(sheet, style, a, b, stacks, state)
  stack_is_sorted(sheet, style, a, stacks.challenger)
}

proof fn suspects_are_enough(lists: Lists, style: Style, members: [Property], found: Suspects) {
  require lists.is_valid(),
    suspects.are_suspects(lists.states, lists.rivals, lists.was, lists.now, style, members, found)
  require every at in 0..found.size {
    is_kept(lists.before, lists.after, style, found.key_at(at), found.value_at(at).keys())
  }

  claim lists.keeps(style, members)

  prove every a in members {
    every b in members {
      every state: State {
        if lists.rivals.pairs(a, b) and is_allowed(lists.before, state) {
          is_pair_kept(lists.before, lists.after, style, a, b, state)
        }
      }
    }
  } by {
    higher_leads(lists.before, lists.was, style, a, b, state)
    higher_leads(lists.before, lists.was, style, b, a, state)
    higher_leads(lists.after, lists.now, style, a, b, state)
    higher_leads(lists.after, lists.now, style, b, a, state)
    if found.position(a) is some(at) and found[a].has(b) {
      prove found.value_at(at).keys().has(b)
    } else if found.position(b) is some(at) and found[b].has(a) {
      prove found.value_at(at).keys().has(a)
    } else {
      prove not (ranks_higher(lists.before, style, a, b, state)
        and ranks_higher(lists.after, style, b, a, state))
      prove not (ranks_higher(lists.before, style, b, a, state)
        and ranks_higher(lists.after, style, a, b, state))
    }
  }
}

// Two rivals that a style sets are members of one family, and any others have no rank to keep.
proof fn families_keep_ranks(lists: Lists, families: Families) {
  require lists.is_valid(), lists.rivals.are_families(lists.was, families)
  require every key, _ in lists.now.stacks { lists.was.stacks.has(key) }
  require every at in 0..families.size { lists.keeps(families.key_at(at).0, families.value_at(at)) }

  claim have_same_ranks(lists.before, lists.after)

  prove every style: Style {
    every a: Property {
      every b: Property {
        every state: State {
          if meaning.are_rivals(lists.before.properties, a, b) and is_allowed(lists.before, state) {
            is_pair_kept(lists.before, lists.after, style, a, b, state)
          }
        }
      }
    }
  } by {
    prove lists.rivals.pairs(a, b)
    higher_leads(lists.before, lists.was, style, a, b, state)
    higher_leads(lists.after, lists.now, style, a, b, state)
  }
}
