// Says which rules can go last, as a list is put in a new order from the bottom up.
//
// Order matters only in a tie, between declarations with the same importance and number of
// conditions. A rule is placed below all that aren't placed yet, so it wins its ties with those.
// That's refused if it would change a value, or which of two related properties ranks higher, in
// any allowed state. The last rule that isn't placed passes nothing, so it's never refused.
import ./cascade { Cascade, Entry, Position, Priority }
import ./related
import ./row { common, has_any }
import ./sheet { Property, Rule, Sheet, Style }
import ./space { Shape, Space }

pub type Ties {
  rules: [Rule],
  space: read Space,
  ranked: Cascade,

  // For each property, those that it's related to.
  rivals: List<List<Property>>,
  is_placed: List<Bool>,
}

// No rule may set a property twice.
pub fn Ties.new(sheet: Sheet, states: Space) -> Ties {
  var rivals = List.filled(sheet.properties.size, List<Property>())
  for (property, rival) in related.pairs(sheet.properties) { rivals[property].push(rival) }
  Ties {
    rules: sheet.rules,
    space: states,
    ranked: Cascade.new(sheet),
    rivals,
    is_placed: List.filled(sheet.rules.size, false),
  }
}

// A state in which a rule's property has to lose to another rule's, given by the terms that are
// false there. The rival is the same property, or a related one.
pub type Clash { style: Style, property: Property, rival: Property, false_terms: u64 }

// A clash lasts at least until such a rule is placed.
pub fn Clash.involves(self, rule: Rule) -> Bool {
  rule.selector.word() & @false_terms == 0
    and rule.styles.has(@style)
    and rule.declarations.any(one => one.property == @property or one.property == @rival)
}

// Places the rule, or else says why it can't be placed yet.
pub fn Ties.place(edit self, position: Position) -> Clash? {
  rule = @rules[position]
  for slot, declaration in rule.declarations {
    moved = Entry.new(rule.selector, declaration, position, slot)
    for style in rule.styles {
      if @clash(style, declaration.property, moved) is some(found) { return found }
    }
  }

  @is_placed[position] = true
  none
}

// An entry that may match where a moved one does. `side` is its property's position in a Move.
data Layer { shape: Shape, side: Size, entry: read Entry }

// What an entry meets on its way. The first property is its own, and the others are related to it.
data Move {
  properties: List<Property> = [],

  // These will still outrank it.
  above: List<Layer> = [],

  // These outrank it now, and won't then.
  passed: List<Layer> = [],
}

fn Ties.clash(self, style: Style, property: Property, moved: Entry) -> Clash? {
  var move = Move {}
  @add_side(edit move, style, property, moved)
  for rival in @rivals[property] {
    if @ranked.stack(style, rival).any(entry => @is_passed(entry, moved)) {
      @add_side(edit move, style, rival, moved)
    }
  }

  if not move.passed.any(layer => layer.disagrees(moved)) { return none }
  move.passed.sort_by(layer => (-layer.entry.rule, -layer.entry.slot))
  (side, false_terms) = try witness(@space, move, moved)
  Clash { style, property, rival: move.properties[side], false_terms }
}

fn Ties.add_side(self, edit move: Move, style: Style, property: Property, moved: Entry) {
  side = move.properties.size
  move.properties.push(property)
  for entry in @ranked.stack(style, property) {
    if tier(entry) < tier(moved) { break }
    if not entry.selector.overlaps(moved.selector) { continue }
    layer = Layer { shape: @space.shape(entry.selector), side, entry }
    if @stays_above(entry, moved) { move.above.push(layer) }
    if @is_passed(entry, moved) { move.passed.push(layer) }
  }
}

// Two entries tie if they have the same tier.
fn tier(entry: Entry) -> Priority { entry.priority - entry.rule }

fn Ties.stays_above(self, entry: Entry, moved: Entry) -> Bool {
  if tier(entry) != tier(moved) { return tier(entry) > tier(moved) }
  @is_placed[entry.rule] or (entry.rule == moved.rule and entry.slot > moved.slot)
}

fn Ties.is_passed(self, entry: Entry, moved: Entry) -> Bool {
  tier(entry) == tier(moved)
    and entry.rule > moved.rule
    and not @is_placed[entry.rule]
    and entry.selector.overlaps(moved.selector)
}

fn Layer.disagrees(self, moved: Entry) -> Bool { @side != 0 or @entry.value != moved.value }

// Looks for a state in which the move could be seen. Returns the side that would lose there, and
// the terms that are false.
simd fn witness(states: Space, move: Move, moved: Entry) -> (Size, u64)? {
  shape = states.shape(moved.selector)

  // For each side, the places at which nothing of its own stays above the moved entry.
  var open = List.filled(move.properties.size, row.empty)
  for block in states.blocks {
    if not shape.reaches(block) { continue }
    open.fill(shape.stamp.inside(block.allowed))
    for layer in move.above {
      open[layer.side] = layer.shape.in_block(block).outside(open[layer.side])
    }

    // The earliest rule is likely to be placed last, so its clash saves the most tries.
    var found: (Size, u64)? = none
    for layer in move.passed {
      if not has_any(open[0]) { break }
      stamp = layer.shape.in_block(block)
      if layer.disagrees(moved)
          and row.first(stamp.inside(common(open[0], open[layer.side]))) is some(place) {
        found = (layer.side, states.false_terms(block, place))
      }

      if layer.side == 0 { open[0] = stamp.outside(open[0]) }
    }

    if found is not none { return found }
  }

  none
}
