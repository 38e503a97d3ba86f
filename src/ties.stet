// Says which rules can go last, as a list is put in a new order from the bottom up.
//
// Order matters only in a tie, between declarations with the same importance and number of
// conditions. A rule is placed below all that aren't placed yet, so it wins its ties with those.
// That's refused if it would change a value, or which of two related properties ranks higher, in
// any allowed state. The last rule that isn't placed passes nothing, so it's never refused.
import ./cascade { Cascade, Entry, Position, Priority }
import ./related
import ./row { Row, common, has_any }
import ./sheet { Property, Rule, Sheet, Style }
import ./space { Block, Shape, Space }

pub type Ties {
  rules: [Rule],
  space: read Space,
  ranked: Cascade,

  // For each property, those that it's related to.
  rivals: List<List<Property>>,
  is_placed: List<Bool>,

  // How many of each rule's pairs of a declaration and a style are known to have no clash. Placing
  // other rules can't give them one.
  cleared: List<Size>,
}

// No rule may set a property twice.
pub fn Ties.new(sheet: Sheet, states: Space) -> Ties {
  var rivals = List.filled(sheet.properties.size, List<Property>())
  for (property, rival) in related.pairs(sheet.properties) { rivals[property].push(rival) }
  Ties {
    rules: sheet.rules,
    space: states,
    ranked: Cascade.new(sheet),
    rivals,
    is_placed: List.filled(sheet.rules.size, false),
    cleared: List.filled(sheet.rules.size, 0),
  }
}

// A state in which a rule's property has to lose to another rule's, given by the terms that are
// false there. The rival is the same property, or a related one.
pub type Clash { style: Style, property: Property, rival: Property, false_terms: u64 }

// A clash lasts at least until such a rule is placed.
pub fn Clash.involves(self, rule: Rule) -> Bool {
  rule.selector.word() & @false_terms == 0
    and rule.styles.has(@style)
    and rule.declarations.any(one => one.property == @property or one.property == @rival)
}

// Places the rule, or else says why it can't be placed yet.
pub fn Ties.place(edit self, position: Position) -> Clash? {
  rule = @rules[position]
  for pair in @cleared[position]..rule.declarations.size * rule.styles.size {
    (slot, style) = (pair / rule.styles.size, rule.styles[pair % rule.styles.size])
    moved = Entry.new(rule.selector, rule.declarations[slot], position, slot)
    if @clash(style, rule.declarations[slot].property, moved) is some(found) {
      @cleared[position] = pair
      return found
    }
  }

  @is_placed[position] = true
  none
}

// An entry that a moved one passes. `side` is its property's position in a Move.
data Layer { shape: Shape, side: Size, disagrees: Bool, rule: Position, slot: Size }

// `above` has the property's entries that will still outrank the moved one.
data Side { property: Property, above: List<Shape> }

// What an entry meets on its way. The first side is its own property, and the others are related
// to that. It outranks none of the passed layers now, and will then outrank them all.
data Move { sides: List<Side> = [], passed: List<Layer> = [] }

fn Ties.clash(self, style: Style, property: Property, moved: Entry) -> Clash? {
  var move = Move {}
  @add_passed(edit move, @ranked.stack(style, property), moved)
  move.sides.push(Side { property, above: [] })
  for rival in @rivals[property] {
    count = move.passed.size
    @add_passed(edit move, @ranked.stack(style, rival), moved)
    if move.passed.size > count { move.sides.push(Side { property: rival, above: [] }) }
  }

  if not move.passed.any(layer => layer.disagrees) { return none }
  move.passed.sort_by(layer => (-layer.rule, -layer.slot))
  for edit side in move.sides {
    side.above = @above(@ranked.stack(style, side.property), moved)
  }

  (side, false_terms) = try witness(@space, move, @space.shape(moved.selector))
  Clash { style, property, rival: move.sides[side].property, false_terms }
}

// Two entries tie if they have the same tier.
fn tier(entry: Entry) -> Priority { entry.priority - entry.rule }

// Adds the layers of the next side.
inline fn Ties.add_passed(self, edit move: Move, stack: [Entry], moved: Entry) {
  side = move.sides.size
  for entry in stack[stack.partition_point(other => tier(other) > tier(moved))..] {
    if entry.priority <= moved.priority { break }
    if @is_placed[entry.rule] or not entry.selector.overlaps(moved.selector) { continue }
    move.passed.push(Layer {
      shape: @space.shape(entry.selector),
      side,
      disagrees: side != 0 or entry.value != moved.value,
      rule: entry.rule,
      slot: entry.slot,
    })
  }
}

fn Ties.above(self, stack: [Entry], moved: Entry) -> List<Shape> {
  var shapes = List<Shape>()
  for entry in stack {
    if tier(entry) < tier(moved) { break }
    stays_above = tier(entry) > tier(moved)
      or @is_placed[entry.rule]
      or (entry.rule == moved.rule and entry.slot > moved.slot)
    if stays_above and entry.selector.overlaps(moved.selector) {
      shapes.push(@space.shape(entry.selector))
    }
  }

  shapes
}

// Looks for a state in which the move could be seen. Returns the side that would lose there, and
// the terms that are false.
simd fn witness(states: Space, move: Move, moved: Shape) -> (Size, u64)? {
  var open = List.filled(move.sides.size, row.empty)
  for block in states.blocks {
    if not moved.reaches(block) { continue }
    if not move.passed.any(layer => layer.disagrees and layer.shape.reaches(block)) { continue }

    // Each side is open where the moved entry will win, and nothing of its own is above that.
    var won = outside_all(move.sides[0].above, block, moved.stamp.inside(block.allowed))
    if not has_any(won) { continue }
    open[0] = won
    for side in 1..open.size { open[side] = outside_all(move.sides[side].above, block, won) }

    // The earliest rule is likely to be placed last, so its clash saves the most tries.
    var found: (Size, u64)? = none
    for layer in move.passed {
      stamp = layer.shape.in_block(block)
      seen = stamp.inside(common(won, open[layer.side]))
      if layer.disagrees and row.first(seen) is some(place) {
        found = (layer.side, states.false_terms(block, place))
      }

      if layer.side == 0 { won = stamp.outside(won) }
    }

    if found is not none { return found }
  }

  none
}

inline fn outside_all(shapes: [Shape], block: Block, places: Row) -> Row {
  var left = places
  for shape in shapes { left = shape.in_block(block).outside(left) }
  left
}
