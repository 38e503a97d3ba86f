// The allowed states in as few rows as is easy, for questions in which their order doesn't matter.
//
// The nine conditions that the constraints mention least vary within a row. Each combination of the
// others is a block, and is left out if it has no allowed state. The example's 128 rows become 24.
part proofs/space

import ./meaning { is_allowed }
import ./places { Order, Places, are_distinct, gather }
import ./row { Place, Row, Stamp, has_any, row_conditions }
import ./selector { Condition, ConditionCount, Selector, State, none_matches }
import ./sheet { Sheet }

// `false_terms` are the terms that hold nowhere in the block, packed as `Selector.word` does.
pub data Block { allowed: Row, false_terms: u64 }

pub type Space { pub readonly blocks: List<Block>, places: Places }
  claim every block in @blocks { is_block(@places, block) }

// The block has each condition either on or off, apart from those that vary within a row.
spec fn is_block(inner: Places, block: Block) -> Bool {
  on_in(block) & inner.varying() == 0 and block.false_terms == false_terms_of(inner, on_in(block))
}

spec fn on_in(block: Block) -> u32 { u32(block.false_terms >> 32) }

fn false_terms_of(inner: Places, on: u32) -> u64 {
  Selector { on: ~(on | inner.varying()), off: on }.word()
}

spec fn state_in(inner: Places, block: Block, place: Place) -> State {
  on_in(block) | inner.on(place)
}

// The state that a place in a block stands for.
pub spec fn Space.state_at(self, block: Block, place: Place) -> State {
  state_in(@places, block, place)
}

pub spec fn Space.has(self, state: State) -> Bool {
  any block in @blocks {
    any place in 0..512 {
      row.has(block.allowed, place) and @state_at(block, place) == state
    }
  }
}

// A selector's mask in a space, which is never stored: each row is either the stamp's or empty.
pub data Shape { terms: u64, stamp: Stamp }

// The favored conditions are the first to vary within a row, whatever the constraints mention.
pub fn Space.new(sheet: Sheet, favored: u32 = 0) -> Space {
  claim every state: State { result.has(state) == is_allowed(sheet, state) }

  forbidden = sheet.forbidden()
  inner = Places.new(least_mentioned(sheet.conditions.size, forbidden, favored))
  declared = (u32(1) << sheet.conditions.size) - 1
  var blocks = List<Block>()
  combinations = subsets(declared & ~inner.varying())
  whole = declared_places(inner, declared)
  shapes = forbidden.map(terms => shape_of(inner, terms))
  for done, on in combinations {
    invariant every block in blocks { is_block(inner, block) and has_allowed(sheet, inner, block) }
    invariant every at in 0..done {
      every place in 0..512 {
        if is_allowed(sheet, combinations[at] | inner.on(place)) {
          any block in blocks { on_in(block) == combinations[at] }
        }
      }
    }

    prove combinations.has(on)
    proof is_within_both(on, declared, inner.varying())
    var block = Block { allowed: whole, false_terms: false_terms_of(inner, on) }
    proof makes_block(inner, on, block)
    block.allowed = outside_all(shapes, block, whole)
    prove has_allowed(sheet, inner, block) by {
      prove every place in 0..512 {
        (state_in(inner, block, place) < 1 << sheet.conditions.size) == row.has(whole, place)
      } by {
        below_limit(on, inner.on(place), sheet.conditions.size)
      }

      prove every place in 0..512 {
        none_matches(forbidden, state_in(inner, block, place))
          == every shape in shapes { not shape.matches(block, place) }
      }
    }

    if has_any(block.allowed) { blocks.push(block) }
  }

  made = Space { blocks, places: inner }
  prove every state: State {
    if is_allowed(sheet, state) { made.has(state) }
  } by {
    on = state & ~inner.varying()
    place = gather(inner.order, state)
    places.scatter_undoes_gather(inner.order, state)
    splits(state, inner.varying(), sheet.conditions.size)
    prove on | inner.on(place) == state
    prove combinations.has(on)
    prove any block in made.blocks { on_in(block) == on }
  }

  made
}

// A sheet with fewer than nine conditions gets some that are never on.
fn least_mentioned(count: ConditionCount, forbidden: [Selector], favored: u32) -> Order {
  claim are_distinct(result)

  var conditions: List<Condition> = List.filled_by(max(count, row_conditions), c => c)
  conditions.sort_by(
    c => (
      favored & selector.bit(c) == 0,
      forbidden.count(terms => (terms.on | terms.off) & selector.bit(c) != 0),
    )
  )
  var order: Order = [0; row_conditions]
  for k in 0..row_conditions { order[k] = conditions[k] }
  order
}

// Returns the places at which only declared conditions are on.
fn declared_places(inner: Places, declared: u32) -> Row {
  claim every place in 0..512 { row.has(result, place) == (inner.on(place) & ~declared == 0) }

  terms = Selector { off: ~declared & 0xff_ffff }
  found = inner.stamp(terms).inside(row.full)
  prove every place in 0..512 { row.has(found, place) == (inner.on(place) & ~declared == 0) } by {
    places.scatter_stays_inside(inner.order, place)
  }

  found
}

// Returns each combination of these conditions.
fn subsets(conditions: u32) -> List<u32> {
  claim has_subsets(result, conditions)

  var found: List<u32> = [0], done = u32(0)
  while done != conditions {
    bit = u32(1) << (conditions & ~done).trailing_zeros()
    more = found.map(on => on | bit)
    proof doubling_adds_a_condition(found, more, done, (conditions & ~done).trailing_zeros())
    found.append(more)
    done |= bit
  }

  found
}

// Returns those of these places in the block that none of the shapes matches.
pub inline fn outside_all(shapes: [Shape], block: Block, among: Row) -> Row {
  claim every place in 0..512 {
    row.has(result, place)
      == (row.has(among, place) and every shape in shapes { not shape.matches(block, place) })
  }

  var left = among
  for shape in shapes { left = shape.in_block(block).outside(left) }

  left
}

// The shape has a place just when the selector matches the state that it stands for.
pub spec fn Space.is_shape_of(self, shape: Shape, terms: Selector) -> Bool {
  every block in @blocks {
    every place in 0..512 {
      shape.matches(block, place) == terms.matches(@state_at(block, place))
    }
  }
}

pub inline fn Space.shape(self, terms: Selector) -> Shape {
  claim @is_shape_of(result, terms)

  shape_of(@places, terms)
}

inline fn shape_of(inner: Places, terms: Selector) -> Shape {
  claim every block: Block {
    every place in 0..512 {
      if is_block(inner, block) {
        result.matches(block, place) == terms.matches(state_in(inner, block, place))
      }
    }
  } by {
    places.scatter_stays_inside(inner.order, place)
    matches_in_two_parts(terms, inner.varying(), on_in(block), inner.on(place))
  }

  Shape { terms: terms.word(), stamp: inner.stamp(terms) }
}

// Returns the terms that are false in one state.
pub inline fn Space.false_terms(self, block: Block, place: Place) -> u64 {
  block.false_terms | Selector { on: @places.on(511 - place), off: @places.on(place) }.word()
}

pub inline fn Shape.reaches(self, block: Block) -> Bool { @terms & block.false_terms == 0 }

// This answers as `Selector.overlaps` does.
pub inline fn Shape.overlaps(self, other: Shape) -> Bool {
  @terms & other.terms.rotate_left(32) == 0
}

// This is true if the other has all of this one's terms, so that this matches wherever that does.
pub inline fn Shape.covers(self, other: Shape) -> Bool { @terms & ~other.terms == 0 }

pub spec fn Shape.matches(self, block: Block, place: Place) -> Bool {
  @reaches(block) and @stamp.has(place)
}

pub inline fn Shape.in_block(self, block: Block) -> Stamp {
  claim every place in 0..512 { result.has(place) == @matches(block, place) }

  Stamp { bits: @stamp.bits, lanes: if @reaches(block) { @stamp.lanes } else { 0 } }
}
