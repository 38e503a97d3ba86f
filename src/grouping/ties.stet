// Says which rules can go last, as grouping puts a list in a new order from the bottom up.
//
// Order matters only in a tie, between declarations with the same importance and number of
// conditions. A rule is placed below all that aren't placed yet, so it wins its ties with those.
// That's refused if it would change a value, or which of two rivals ranks higher, in any allowed
// state. The last rule that isn't placed passes nothing, so it's never refused.
import parallel
import ./reach { Reach }
import ../cascade { Cascade, Entry, Position, Priority, is_above }
import ../rivals { Rivals }
import ../row { Place, Row, has_any }
import ../selector { Selector }
import ../sheet { Property, Rule, Sheet, Style }
import ../space { Block, Shape, Space, outside_all }

pub type Ties {
  rules: [Rule],
  space: read Space,
  ranked: Cascade,
  rivals: Rivals,
  is_placed: List<Bool>,

  // A family can have thousands of parts, so the entries that tie in it are kept together. These
  // are the ones that aren't placed, in the order of their rules, by style, head and tier.
  unplaced: Map<(Style, Property, Priority), List<Member>>,

  // How many of each rule's pairs of a declaration and a style are known to have no clash. Placing
  // other rules can't give them one.
  cleared: List<Size>,
}

data Member { property: Property, entry: Entry, reach: Reach }

// No rule may set a property twice.
pub fn Ties.new(sheet: Sheet, states: Space) -> Ties {
  ranked = Cascade.new(sheet)
  rivals = Rivals.new(sheet.properties)
  families = rivals.families(ranked)
  gathered = parallel.filled_by(
    families.size,
    at => members_of(states, ranked, families.key_at(at).0, families.value_at(at)),
  )

  var unplaced = Map<(Style, Property, Priority), List<Member>>()
  for at, members in take gathered {
    (style, head) = families.key_at(at)
    for tied in members.chunks_by(one => one.entry.tier()) {
      unplaced[(style, head, tied[0].entry.tier())] = tied
    }
  }

  Ties {
    rules: sheet.rules,
    space: states,
    ranked,
    rivals,
    is_placed: List.filled(sheet.rules.size, false),
    unplaced,
    cleared: List.filled(sheet.rules.size, 0),
  }
}

// Lists a style's entries for these properties, weakest first.
fn members_of(
  states: Space,
  ranked: Cascade,
  style: Style,
  properties: [Property],
) -> List<Member> {
  var members = List<Member>()
  for property in properties {
    stack = ranked.stack(style, property)
    for at, own in reach.of(states, stack) {
      members.push(Member { property, entry: stack[at], reach: own })
    }
  }

  members.sort_by_int(one => one.entry.priority)
  members
}

// A state in which a rule's property has to lose to another rule's, given by the terms that are
// false there. `other` is that rule's property, which is the same one or a rival.
pub type Clash { style: Style, property: Property, other: Property, false_terms: u64 }

// A clash lasts at least until such a rule is placed.
pub fn Clash.involves(self, rule: Rule) -> Bool {
  rule.selector.word() & @false_terms == 0
    and rule.styles.has(@style)
    and rule.declarations.any(one => one.property == @property or one.property == @other)
}

// Places the rule, or else says why it can't be placed yet.
pub fn Ties.place(edit self, position: Position) -> Clash? {
  rule = @rules[position]
  for pair in @cleared[position]..rule.declarations.size * rule.styles.size {
    (slot, style) = (pair / rule.styles.size, rule.styles[pair % rule.styles.size])
    property = rule.declarations[slot].property
    moved = Entry.new(rule.selector, rule.declarations[slot], position, slot)
    if @clash(style, property, moved) is some(found) {
      @cleared[position] = pair
      return found
    }
  }

  @is_placed[position] = true
  for slot, declaration in rule.declarations {
    tier = Entry.new(rule.selector, declaration, position, slot).tier()
    for style in rule.styles {
      edit members = @unplaced.get((style, @rivals.head(declaration.property), tier)) else continue
      members.remove_range(count_before(members, position), count_before(members, position + 1))
    }
  }

  none
}

fn count_before(members: [Member], position: Int) -> Size {
  members.partition_point(one => one.entry.rule < position)
}

// An entry of its own property that a moved one passes.
data Layer { shape: Shape, disagrees: Bool, entry: read Entry }

// Says why one style's copy of a declaration can't move below all that aren't placed, if it can't.
simd fn Ties.clash(self, style: Style, property: Property, moved: Entry) -> Clash? {
  stack = @ranked.stack(style, property)
  passed = @passed(stack, moved)
  members = @passed_members(style, property, moved)
  if not passed.any(layer => layer.disagrees)
      and not members.any(other => @may_clash(property, moved, other)) {
    return none
  }

  var won = List<Block>()
  if @lost_value(stack, moved, passed, edit won) is some(false_terms) {
    return Clash { style, property, other: property, false_terms }
  }

  @lost_rank(style, property, moved, passed, members, won)
}

// Looks for a state whose value the move would change, and returns the terms that are false there.
// If there's none, `won` is left with all of the places at which the moved entry will win.
inline fn Ties.lost_value(
  self,
  stack: [Entry],
  moved: Entry,
  passed: [Layer],
  edit won: List<Block>,
) -> u64? {
  shape = @space.shape(moved.selector)
  above = @above(stack, moved, moved.selector)
  for block in @space.blocks {
    if not shape.reaches(block) { continue }
    places = outside_all(above, block, shape.stamp.inside(block.allowed))
    if not has_any(places) { continue }
    if disagreement(passed, block, places) is some(place) {
      return @space.false_terms(block, place)
    }

    won.push(Block { ..block, allowed: places })
  }

  none
}

// Looks among the places that the moved entry will win for one at which it overtakes a rival.
inline fn Ties.lost_rank(
  self,
  style: Style,
  property: Property,
  moved: Entry,
  passed: [Layer],
  members: [Member],
  won: [Block],
) -> Clash? {
  var own = Reach.empty()
  for block in won { own.add(block, block.allowed) }

  // Entries that aren't placed are in their first order, so each wins only within its reach. The
  // earliest rule is likely to be placed last, so its clash saves the most tries.
  for other in members {
    if not (@may_clash(property, moved, other) and other.reach.meets(own)) { continue }

    // No rank changes where the property's winner is above the other entry already.
    hiding = passed.filter(layer => is_above(layer.entry, other.entry)).map(layer => layer.shape)
      + @above(
        @ranked.stack(style, other.property),
        moved,
        moved.selector.joined(other.entry.selector),
      )
    target = @space.shape(other.entry.selector)
    for block in won {
      if not target.reaches(block) { continue }
      place =
        row.first(outside_all(hiding, block, target.stamp.inside(block.allowed))) else continue
      return Clash {
        style,
        property,
        other: other.property,
        false_terms: @space.false_terms(block, place),
      }
    }
  }

  none
}

// Lists the entries that the moved one passes and overlaps, strongest first.
inline fn Ties.passed(self, stack: [Entry], moved: Entry) -> List<Layer> {
  var layers = List<Layer>()
  for entry in stack[stack.partition_point(other => other.tier() > moved.tier())..] {
    if entry.priority <= moved.priority { break }
    if @is_placed[entry.rule] or not entry.selector.overlaps(moved.selector) { continue }
    layers.push(Layer {
      shape: @space.shape(entry.selector),
      disagrees: entry.value != moved.value,
      entry,
    })
  }

  layers
}

fn Ties.passed_members(self, style: Style, property: Property, moved: Entry) -> [Member] {
  members = @unplaced.get((style, @rivals.head(property), moved.tier())) else return []
  members[count_before(members, moved.rule + 1)..]
}

inline fn Ties.may_clash(self, property: Property, moved: Entry, other: Member) -> Bool {
  other.entry.selector.overlaps(moved.selector) and @rivals.are_rivals(property, other.property)
}

// Lists the entries that will still outrank the moved one, if they overlap these terms.
fn Ties.above(self, stack: [Entry], moved: Entry, terms: Selector) -> List<Shape> {
  var shapes = List<Shape>()
  for entry in stack {
    if entry.tier() < moved.tier() { break }
    stays_above = entry.tier() > moved.tier()
      or @is_placed[entry.rule]
      or (entry.rule == moved.rule and entry.slot > moved.slot)
    if stays_above and entry.selector.overlaps(terms) { shapes.push(@space.shape(entry.selector)) }
  }

  shapes
}

// Looks among these places for one that a layer with another value wins. It prefers the earliest
// rule, which is likely to be placed last.
inline fn disagreement(passed: [Layer], block: Block, places: Row) -> Place? {
  var left = places, found: Place? = none
  for layer in passed {
    stamp = layer.shape.in_block(block)
    if layer.disagrees and row.first(stamp.inside(left)) is some(place) { found = place }
    left = stamp.outside(left)
  }

  found
}
