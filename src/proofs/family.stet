part of family

spec fn is_sorted(stack: [Entry]) -> Bool {
  every j in 0..stack.size {
    every i in 0..j { not is_above(stack[j], stack[i]) }
  }
}

proof fn stack_is_sorted(sheet: Sheet, style: Style, property: Property, stack: [Entry]) {
  require is_stack_of(sheet, style, property, stack)
  claim is_sorted(stack)

  prove every j in 0..stack.size {
    every i in 0..j { not is_above(stack[j], stack[i]) }
  } by {
    cascade.priority_outranks(sheet, style, property, stack[j], property, stack[i])
  }
}

spec fn are_shapes_of(states: Space, stack: [Entry], shapes: [Shape]) -> Bool {
  shapes.size == stack.size
    and every at, shape in shapes { states.is_shape_of(shape, stack[at].selector) }
}

spec fn are_layers_of(states: Space, part: [Entry], stem: [Entry], made: [Layer]) -> Bool {
  made.size == part.size and every at, layer in made {
    states.is_shape_of(layer.shape, part[at].selector)
      and every k in 0..stem.size { is_above(part[at], stem[k]) == (k >= layer.above) }
  }
}

spec fn Family.is_of(
  self,
  states: Space,
  ranked: Cascade,
  style: Style,
  stem: Property,
  parts: [Property],
) -> Bool {
  stack = ranked.stack_at(style, stem)
  are_shapes_of(states, stack, @stem) and @parts.size == parts.size and every at, part in parts {
    are_layers_of(states, ranked.stack_at(style, part), stack, @parts[at])
  }
}

// The place is allowed, and none of the first `count` shapes matches it.
spec fn is_left(block: Block, place: Place, stem: [Shape], count: Int) -> Bool {
  row.has(block.allowed, place)
    and every at in 0..min(count, stem.size) { not stem[at].matches(block, place) }
}

spec fn are_left(block: Block, stem: [Shape], left: [Row], last: Int) -> Bool {
  every count in 0..min(last + 1, left.size) {
    every place in 0..512 {
      row.has(left[count], place) == is_left(block, place, stem, count)
    }
  }
}

spec fn is_matched(block: Block, place: Place, part: [Layer], count: Int) -> Bool {
  row.has(block.allowed, place)
    and any at in 0..min(count, part.size) { part[at].shape.matches(block, place) }
}

// One of the first `count` layers matches, and nothing of the stem's that's above it does.
spec fn is_led(block: Block, place: Place, stem: [Shape], part: [Layer], count: Int) -> Bool {
  any at in 0..min(count, part.size) {
    part[at].shape.matches(block, place) and is_left(block, place, stem, part[at].above)
  }
}

spec fn is_higher(block: Block, place: Place, stem: [Shape], part: [Layer]) -> Bool {
  is_led(block, place, stem, part, part.size) and not is_left(block, place, stem, stem.size)
}

spec fn is_lower(block: Block, place: Place, stem: [Shape], part: [Layer]) -> Bool {
  is_matched(block, place, part, part.size) and not is_led(block, place, stem, part, part.size)
}

// The first `count` parts stand alike in this block.
spec fn agree_in(block: Block, was: Family, now: Family, count: Int) -> Bool {
  every at in 0..count {
    at < was.parts.size and at < now.parts.size and every place in 0..512 {
      is_higher(block, place, was.stem, was.parts[at])
          == is_higher(block, place, now.stem, now.parts[at])
        and is_lower(block, place, was.stem, was.parts[at])
          == is_lower(block, place, now.stem, now.parts[at])
    }
  }
}

proof fn standing_is_rank(
  sheet: Sheet,
  states: Space,
  style: Style,
  part: Property,
  stem: Property,
  stacks: Contest,
  made: [Layer],
  shapes: [Shape],
  block: Block,
  place: Place,
) {
  spec state = states.state_at(block, place)

  require part != stem, states.blocks.has(block), row.has(block.allowed, place)
  require is_stack_of(sheet, style, part, stacks.own), is_stack_of(sheet, style, stem, stacks.rival)
  require are_shapes_of(states, stacks.rival, shapes),
    are_layers_of(states, stacks.own, stacks.rival, made)

  claim ranks_higher(sheet, style, part, stem, state) == is_higher(block, place, shapes, made)
  claim ranks_higher(sheet, style, stem, part, state) == is_lower(block, place, shapes, made)

  contest.stack_leader_ranks_higher(sheet, style, part, stem, stacks, state)
  prove every at in 0..shapes.size {
    shapes[at].matches(block, place) == stacks.rival[at].selector.matches(state)
  }

  prove every at in 0..made.size {
    made[at].shape.matches(block, place) == stacks.own[at].selector.matches(state)
  }

  prove stacks.is_led(state) == is_led(block, place, shapes, made, made.size)
}

spec fn is_pair_kept(
  before: Sheet,
  after: Sheet,
  style: Int,
  stem: Int,
  part: Int,
  state: State,
) -> Bool {
  ranks_higher(before, style, part, stem, state) == ranks_higher(after, style, part, stem, state)
    and ranks_higher(before, style, stem, part, state)
      == ranks_higher(after, style, stem, part, state)
}

// In this style, each of the parts ranks against the stem as it did.
spec fn is_kept(before: Sheet, after: Sheet, style: Int, stem: Int, parts: [Property]) -> Bool {
  every part in parts {
    every state: State {
      not is_allowed(before, state) or is_pair_kept(before, after, style, stem, part, state)
    }
  }
}

spec fn stacks_in(ranked: Cascade, style: Style, part: Property, stem: Property) -> Contest {
  Contest { own: ranked.stack_at(style, part), rival: ranked.stack_at(style, stem) }
}

spec fn Lists.is_valid(self) -> Bool {
  @was.ranks(@before)
    and @now.ranks(@after)
    and @rivals.has_all_of(@before.properties)
    and every state: State { @states.has(state) == is_allowed(@before, state) }
}

// In this style, each two rivals among the members rank as they did.
spec fn Lists.keeps(self, style: Style, members: [Property]) -> Bool {
  every a in members {
    every b in members {
      every state: State {
        not (@rivals.pairs(a, b) and is_allowed(@before, state))
          or is_pair_kept(@before, @after, style, a, b, state)
      }
    }
  }
}

proof fn standing_keeps_ranks(
  lists: Lists,
  style: Style,
  stem: Property,
  parts: [Property],
  was: Family,
  now: Family,
) {
  spec states = lists.states

  require lists.is_valid(), not parts.has(stem)
  require was.is_of(states, lists.was, style, stem, parts),
    now.is_of(states, lists.now, style, stem, parts)
  require every block in states.blocks { agree_in(block, was, now, parts.size) }

  claim is_kept(lists.before, lists.after, style, stem, parts)

  prove every at, part in parts {
    every block in states.blocks {
      every place in 0..512 {
        if row.has(block.allowed, place) {
          is_pair_kept(lists.before, lists.after, style, stem, part, states.state_at(block, place))
        }
      }
    }
  } by {
    standing_is_rank(
      lists.before,
      states,
      style,
      part,
      stem,
      stacks_in(lists.was, style, part, stem),
      was.parts[at],
      was.stem,
      block,
      place,
    )
    standing_is_rank(
      lists.after,
      states,
      style,
      part,
      stem,
      stacks_in(lists.now, style, part, stem),
      now.parts[at],
      now.stem,
      block,
      place,
    )
  }
}

// Where both are set, one of two properties ranks higher, and its winner leads.
proof fn higher_leads(
  sheet: Sheet,
  ranked: Cascade,
  style: Style,
  a: Property,
  b: Property,
  state: State,
) {
  spec stacks = stacks_in(ranked, style, a, b)

  require ranked.ranks(sheet), a != b

  claim if ranks_higher(sheet, style, a, b, state) { leads(stacks.own, stacks.rival, state) }
  claim (ranks_higher(sheet, style, a, b, state) or ranks_higher(sheet, style, b, a, state))
    == stacks.is_set(state)

  contest.stack_leader_ranks_higher(sheet, style, a, b, stacks, state)
  stack_is_sorted(sheet, style, a, stacks.own)
}

proof fn suspects_are_enough(lists: Lists, style: Style, members: [Property], found: Suspects) {
  require lists.is_valid(),
    overtaking.are_suspects(lists.states, lists.rivals, lists.was, lists.now, style, members, found)
  require every at in 0..found.size {
    is_kept(lists.before, lists.after, style, found.key_at(at), found.value_at(at).keys())
  }

  claim lists.keeps(style, members)

  prove every a in members {
    every b in members {
      every state: State {
        if lists.rivals.pairs(a, b) and is_allowed(lists.before, state) {
          is_pair_kept(lists.before, lists.after, style, a, b, state)
        }
      }
    }
  } by {
    higher_leads(lists.before, lists.was, style, a, b, state)
    higher_leads(lists.before, lists.was, style, b, a, state)
    higher_leads(lists.after, lists.now, style, a, b, state)
    higher_leads(lists.after, lists.now, style, b, a, state)
    if found.position(a) is some(at) and found[a].has(b) {
      prove found.value_at(at).keys().has(b)
    } else if found.position(b) is some(at) and found[b].has(a) {
      prove found.value_at(at).keys().has(a)
    } else {
      prove not (ranks_higher(lists.before, style, a, b, state)
        and ranks_higher(lists.after, style, b, a, state))
      prove not (ranks_higher(lists.before, style, b, a, state)
        and ranks_higher(lists.after, style, a, b, state))
    }
  }
}

// Two rivals that a style sets are members of one family, and any others have no rank to keep.
proof fn families_keep_ranks(lists: Lists, families: Families) {
  require lists.is_valid(), lists.rivals.are_families(lists.was, families)
  require every key, _ in lists.now.stacks { lists.was.stacks.has(key) }
  require every at in 0..families.size { lists.keeps(families.key_at(at).0, families.value_at(at)) }

  claim have_same_ranks(lists.before, lists.after)

  prove every style: Style {
    every a: Property {
      every b: Property {
        every state: State {
          if meaning.are_rivals(lists.before.properties, a, b) and is_allowed(lists.before, state) {
            is_pair_kept(lists.before, lists.after, style, a, b, state)
          }
        }
      }
    }
  } by {
    prove lists.rivals.pairs(a, b)
    higher_leads(lists.before, lists.was, style, a, b, state)
    higher_leads(lists.after, lists.now, style, a, b, state)
  }
}
