// Ranked declarations that accept only those edits that change no value in any allowed state.
//
// An edit is refused by finding a witness, which is a state whose value it would change. The same
// edits are tried round after round, so a refusal is remembered until an edit touches its witness.
import ./cascade { Cascade, Entry, Position, Priority }
import ./row { has_any }
import ./selector { Condition, Selector, max_conditions }
import ./sheet { Declaration, Property, Rule, Style, Value }
import ./space { Shape, Space }
import ./survey { Survey }

// No rule may set a property twice, so a priority identifies a layer within its stack. The stacks
// are in the order of the original's, since no edit gives a style a new property.
pub type Draft { space: read Space, original: read Cascade, stacks: List<List<Layer>> }

data Layer {
  shape: Shape,
  value: Value,
  priority: Priority,

  // Has a bit for each condition that the layer is known to need, and `whole_layer` if it's known
  // to be needed itself.
  needs: u32 = 0,

  // The terms that are false in all of the witnesses to that.
  false_terms: u64 = u64.max_value(),
}

const whole_layer = u32(1) << max_conditions

// Starts with the sheet's entries that pass the test, which have to include all that win.
pub fn Draft.new(survey: Survey, is_kept: fn(Entry) -> Bool) -> Draft {
  var stacks = List<List<Layer>>(), stack = List<Layer>()
  for _, entries in survey.ranked.stacks {
    stack.clear()
    for entry in entries {
      if not is_kept(entry) { continue }
      shape = survey.space.shape(entry.selector)
      stack.push(Layer { shape, value: entry.value, priority: entry.priority })
    }

    stacks.push(copy stack)
  }

  Draft { space: survey.space, original: survey.ranked, stacks }
}

// Where one style's copy of a declaration is.
data Spot { stack: Size, at: Size }

fn Draft.spot(
  self,
  style: Style,
  position: Position,
  rule: Rule,
  declaration: Declaration,
) -> Spot {
  stack = @original.stacks.position((style, declaration.property))
    else panic("the style had this property from the start")
  Spot { stack, at: count_above(@stacks[stack], rank(position, rule.selector, declaration)) }
}

// Says whether the rule sets a property, without going through its declarations.
pub fn Draft.sets(self, position: Position, rule: Rule, property: Property) -> Bool {
  stack = @original.stacks.position((rule.styles[0], property)) else return false
  layers = @stacks[stack]
  [false, true].any(is_important => {
    priority = cascade.priority(is_important, rule.selector.term_count(), position)
    layers.get(count_above(layers, priority))?.priority == priority
  })
}

fn rank(position: Position, terms: Selector, declaration: Declaration) -> Priority {
  cascade.priority(declaration.is_important, terms.term_count(), position)
}

fn count_above(stack: [Layer], priority: Priority) -> Size {
  stack.partition_point(layer => layer.priority > priority)
}

// Removes a declaration if that changes no value, and returns whether it did.
pub fn Draft.remove(edit self, position: Position, rule: Rule, declaration: Declaration) -> Bool {
  if @needs(position, rule, declaration) & whole_layer != 0 { return false }
  for style in rule.styles {
    Spot { stack, at } = @spot(style, position, rule, declaration)
    edit layers = @stacks[stack]
    if witness(@space, layers[at], layers[..at], layers[at + 1..], :unset) is some(found) {
      layers[at].remember(whole_layer, found)
      return false
    }
  }

  for style in rule.styles {
    Spot { stack, at } = @spot(style, position, rule, declaration)
    removed = @stacks[stack].remove(at)
    forget(edit @stacks[stack], removed.shape)
  }

  true
}

// Drops each of the rule's terms that changes no value by going, starting from the last.
pub fn Draft.widen(edit self, position: Position, edit rule: Rule) {
  var untried = rule.selector.on | rule.selector.off, needed = u32(0)
  for declaration in rule.declarations { needed |= @needs(position, rule, declaration) }
  while untried & ~needed != 0 {
    condition = (untried & ~needed).bit_width() - 1
    untried &= selector.bit(condition) - 1
    if not @can_drop_term(position, rule, condition) { continue }

    wider = rule.selector.without(condition)
    for declaration in rule.declarations {
      priority = rank(position, wider, declaration)
      for style in rule.styles {
        Spot { stack, at } = @spot(style, position, rule, declaration)
        @stacks[stack].remove(at)
        insert(edit @stacks[stack], @space.shape(wider), declaration.value, priority)
      }
    }

    rule.selector = wider
    needed = 0  // The rule ranks lower now, so it may have lost the states that needed a term.
  }
}

fn Draft.can_drop_term(edit self, position: Position, rule: Rule, condition: Condition) -> Bool {
  wider = rule.selector.without(condition)
  gained = @space.shape(rule.selector.negating(condition))
  for declaration in rule.declarations {
    for style in rule.styles {
      Spot { stack, at } = @spot(style, position, rule, declaration)
      edit layers = @stacks[stack]
      to = count_above(layers, rank(position, wider, declaration))
      addition = Layer { ..layers[at], shape: gained }
      found = witness(@space, addition, layers[..to], layers[to..], :unset)
        else witness_to_move(@space, layers, at, to)
        else continue
      layers[at].remember(selector.bit(condition), found)
      return false
    }
  }

  true
}

// A new rank for one style's copy of a declaration. It's valid until the draft is next edited.
pub type Move { from: Spot, to: Priority }

// Adds the moves that would give a declaration this priority.
pub fn Draft.plan(
  self,
  edit moves: List<Move>,
  position: Position,
  rule: Rule,
  declaration: Declaration,
  to: Priority,
) {
  for style in rule.styles {
    moves.push(Move { from: @spot(style, position, rule, declaration), to })
  }
}

// Says whether these moves would change no value. Those within one stack have to bring together
// copies of one declaration, which then become one. A copy that's in place already needs no move.
pub fn Draft.would_accept(self, edit moves: [Move]) -> Bool {
  moves.sort_by(move => (move.from.stack, move.from.at))
  for copies in moves.chunks_by(move => move.from.stack) {
    Move { from, to } = copies[0]
    if copies.size == 1 {
      if not can_move(@space, @stacks[from.stack], from.at, to) { return false }
      continue
    }

    // The strongest copy hides the others, so it's the only one whose move can be seen.
    var layers = copy @stacks[from.stack]
    for hidden in reverse copies[1..] { layers.remove(hidden.from.at) }
    if not can_move(@space, layers, from.at, to) { return false }
  }

  true
}

// Makes these moves if that changes no value, and returns whether it did.
pub fn Draft.move_all(edit self, edit moves: [Move]) -> Bool {
  if not @would_accept(edit moves) { return false }
  for copies in moves.chunks_by(move => move.from.stack) {
    Move { from, to } = copies[0]
    edit layers = @stacks[from.stack]
    moved = layers[from.at]
    for move in reverse copies { layers.remove(move.from.at) }
    insert(edit layers, moved.shape, moved.value, to)
  }

  true
}

// Gives each declaration a new position. They have to stay in the same order.
pub fn Draft.renumber(edit self, new_position: fn(Position, Property) -> Position) {
  for stack, edit layers in @stacks {
    (_, property) = @original.stacks.key_at(stack)
    for edit layer in layers {
      position = cascade.position_in(layer.priority)
      layer.priority += new_position(position, property) - position
    }
  }
}

fn Draft.needs(self, position: Position, rule: Rule, declaration: Declaration) -> u32 {
  var needs = u32(0)
  for style in rule.styles {
    Spot { stack, at } = @spot(style, position, rule, declaration)
    needs |= @stacks[stack][at].needs
  }

  needs
}

fn Layer.remember(edit self, need: u32, false_terms: u64) {
  @needs |= need
  @false_terms &= false_terms
}

// Forgets each refusal that could have a witness in this shape.
fn forget(edit layers: [Layer], changed: Shape) {
  for edit layer in layers {
    if layer.false_terms & changed.terms != 0 { continue }
    layer.needs = 0
    layer.false_terms = u64.max_value()
  }
}

// Adds the layer, unless a copy of it is there.
fn insert(edit layers: List<Layer>, shape: Shape, value: Value, priority: Priority) {
  forget(edit layers, shape)
  at = count_above(layers, priority)
  if layers.get(at)?.priority != priority { layers.insert(at, Layer { shape, value, priority }) }
}

fn can_move(states: Space, layers: [Layer], at: Size, to: Priority) -> Bool {
  witness_to_move(states, layers, at, count_above(layers, to)) is none
}

// A move can be seen only where the layer passes one that has another value.
fn witness_to_move(states: Space, layers: [Layer], at: Size, to: Size) -> u64? {
  passed = if to <= at { layers[to..at] } else { layers[at + 1..to] }
  if passed.all(layer => layer.value == layers[at].value) { return none }
  witness(states, layers[at], layers[..min(at, to)], passed, :same_value)
}

// What a state gets if no layer matches it.
type Fallback = unset | same_value

// Looks for a state in which it matters whether this layer is between the two others. Returns the
// terms that are false there.
simd fn witness(
  states: Space,
  layer: Layer,
  above: [Layer],
  below: [Layer],
  fallback: Fallback,
) -> u64? {
  // Most of a long stack has no state in common with the layer, so it's set aside once, and not in
  // each block. What's left often shows that there's no witness, with no need to search.
  over = overlapping(above, layer.shape)
  if ends_in_cover(over, layer.shape) { return none }
  under = overlapping(below, layer.shape)
  can_be_unset = fallback is :unset and not ends_in_cover(under, layer.shape)
  if not can_be_unset and under.all(other => other.value == layer.value) { return none }

  for block in states.blocks {
    if not layer.shape.reaches(block) { continue }
    var won = layer.shape.stamp.inside(block.allowed)
    for other in over { won = other.shape.in_block(block).outside(won) }
    for other in under {
      if not has_any(won) { break }
      stamp = other.shape.in_block(block)
      if (other.value != layer.value) & has_any(stamp.inside(won)) {
        return states.false_terms(block, try row.first(stamp.inside(won)))
      }

      won = stamp.outside(won)
    }

    if can_be_unset and row.first(won) is some(place) { return states.false_terms(block, place) }
  }

  none
}

// Returns the layers that may match where the shape does, up to the first that covers all of it.
inline fn overlapping(layers: [Layer], shape: Shape) -> List<read Layer> {
  var found = List<read Layer>()
  found.reserve(layers.size)
  for layer in layers {
    if not layer.shape.overlaps(shape) { continue }
    found.push(layer)
    if layer.shape.covers(shape) { break }
  }

  found
}

inline fn ends_in_cover(layers: [read Layer], shape: Shape) -> Bool {
  layers.last() is some(last) and last.shape.covers(shape)
}
