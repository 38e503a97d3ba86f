// Sums up where each entry of a stack wins, so that a few instructions can tell that two never win
// in the same state. Grouping uses that to pass over most pairs of rivals, and so does its check.
import ../cascade { Entry, is_unmatched }
import ../meaning { is_allowed }
import ../row { Place, Row, common, has_any, union }
import ../selector { State }
import ../sheet { Sheet }
import ../space { Block, Shape, Space }

// Has some states, and perhaps more. `places` are theirs in any block. `always` and `ever` are the
// terms that are false in all of their blocks, and in any.
pub type Reach { places: Row, always: u64, ever: u64 }

// Returns the allowed states. If the rules' conditions can all vary within a row they do, because
// two reaches then meet only if they have a state in common.
pub fn space_for(sheet: Sheet) -> Space {
  claim every state: State { result.has(state) == is_allowed(sheet, state) }

  var used = u32(0)
  for rule in sheet.rules { used |= rule.selector.on | rule.selector.off }
  Space.new(sheet, favored: if used.count_ones() <= row.row_conditions { used } else { 0 })
}

pub spec fn Reach.has(self, block: Block, place: Place) -> Bool {
  row.has(@places, place) and @always & ~block.false_terms == 0 and block.false_terms & ~@ever == 0
}

pub spec fn Reach.is_apart_from(self, other: Reach) -> Bool {
  every block: Block {
    every place in 0..512 { not (@has(block, place) and other.has(block, place)) }
  }
}

pub inline fn Reach.meets(self, other: Reach) -> Bool {
  claim result or @is_apart_from(other)

  (@always & ~other.ever) | (other.always & ~@ever) == 0 and has_any(common(@places, other.places))
}

pub inline fn Reach.add(edit self, block: Block, places: Row) {
  claim every place in 0..512 { not row.has(places, place) or @has(block, place) }
  claim every other: Block {
    every place in 0..512 { not (old self).has(other, place) or @has(other, place) }
  }

  if not has_any(places) { return }
  @places = union(@places, places)
  @always &= block.false_terms
  @ever |= block.false_terms
}

pub fn Reach.empty() -> Reach {
  Reach { places: row.empty, always: u64.max_value(), ever: 0 }
}

// The reach has the places in this block at which the stack's entry wins.
spec fn Reach.has_wins_in(self, states: Space, stack: [Entry], at: Int, block: Block) -> Bool {
  every place in 0..512 {
    not (row.has(block.allowed, place) and cascade.wins(stack, at, states.state_at(block, place)))
      or @has(block, place)
  }
}

pub spec fn Reach.has_wins(self, states: Space, stack: [Entry], at: Int) -> Bool {
  every block in states.blocks { @has_wins_in(states, stack, at, block) }
}

spec fn have_wins(states: Space, stack: [Entry], found: [Reach], block: Block, count: Int) -> Bool {
  every at in 0..min(count, found.size) { found[at].has_wins_in(states, stack, at, block) }
}

pub simd fn of(states: Space, stack: [Entry]) -> List<Reach> {
  claim result.size == stack.size and every at, own in result { own.has_wins(states, stack, at) }

  shapes = stack.map(entry => states.shape(entry.selector))
  var found = List.filled(stack.size, Reach.empty())
  for done, block in states.blocks {
    invariant found.size == stack.size and every at in 0..done {
      have_wins(states, stack, found, states.blocks[at], stack.size)
    }

    add_wins(edit found, states, stack, shapes, block)
  }

  found
}

inline fn add_wins(
  edit found: [Reach],
  _states: Space,
  _stack: [Entry],
  shapes: [Shape],
  block: Block,
) {
  proved require found.size == _stack.size, shapes.size == _stack.size, _states.blocks.has(block)
  proved require every at, shape in shapes { _states.is_shape_of(shape, _stack[at].selector) }
  claim have_wins(_states, _stack, found, block, _stack.size) and have_grown(old found, found)

  var left = block.allowed
  for at, shape in shapes {
    invariant have_wins(_states, _stack, found, block, at) and have_grown(old found, found)
    invariant every place in 0..512 {
      row.has(left, place)
        == (row.has(block.allowed, place)
          and is_unmatched(_stack, at, _states.state_at(block, place)))
    }

    stamp = shape.in_block(block)
    found[at].add(block, stamp.inside(left))
    left = stamp.outside(left)
  }
}

spec fn have_grown(before: [Reach], after: [Reach]) -> Bool {
  before.size == after.size and every at, own in before {
    every block: Block {
      every place in 0..512 { not own.has(block, place) or after[at].has(block, place) }
    }
  }
}
