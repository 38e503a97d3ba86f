// Works out once what every answer starts from: which entries win anywhere.
import masks
import ./cascade { Cascade, Entry }
import ./grid
import ./row { Row, has_any, union }
import ./selector { Selector, State }
import ./sheet { Property, Sheet, Style }
import ./space { Block, Shape, Space }

pub type Survey {
  pub readonly sheet: Sheet,
  pub readonly allowed: List<Row>,
  pub readonly space: Space,
  pub readonly ranked: Cascade,
  by_property: List<List<Winners>>,
}

pub fn Survey.new(take sheet: Sheet) -> Survey {
  states = Space.new(sheet)
  ranked = Cascade.new(sheet)
  by_property = List.filled_by(sheet.properties.size, property => {
    List.filled_by(sheet.styles.size, style => Winners.new(states, ranked.stack(style, property)))
  })

  Survey { allowed: grid.rows_of(sheet.allowed()), sheet, space: states, ranked, by_property }
}

pub fn Survey.winners(self, style: Style, property: Property) -> read Winners {
  @by_property[property][style]
}

// Says of each declaration of each rule whether it wins anywhere.
pub fn Survey.live_declarations(self) -> List<List<Bool>> {
  var is_live = @sheet.rules.map(rule => List.filled(rule.declarations.size, false))
  for by_style in @by_property {
    for winners in by_style {
      for entry in winners.entries { is_live[entry.rule][entry.slot] = true }
    }
  }

  is_live
}

// The entries of a stack that win in some allowed state, strongest first.
pub type Winners {
  pub readonly entries: List<Entry>,

  // Each entry's `Selector.word`, and then words that match nothing.
  terms: List<[u64; 32]>,
}

fn Winners.new(states: Space, stack: [Entry]) -> Winners {
  wins = winning_shapes(states.blocks, stack.map(entry => states.shape(entry.selector)))
  count = wins.count(does => does)
  var entries = List<Entry>(), terms = List.filled(count.ceil_div(32), [u64.max_value(); 32])
  entries.reserve_exact(count)
  for at, entry in stack {
    if not wins[at] { continue }
    terms[entries.size / 32][entries.size % 32] = entry.selector.word()
    entries.push(entry)
  }

  Winners { entries, terms }
}

// Returns the entry that gives the property its value in an allowed state, or none if it's unset.
pub inline fn Winners.in_state(self, state: State) -> read Entry? {
  false_terms = Selector { on: ~state, off: state }.word()
  for at, terms in @terms {
    matches = masks.bitmask_x32(k => terms[k] & false_terms == 0)
    if matches != 0 { return @entries[32 * at + matches.trailing_zeros()] }
  }

  none
}

// Each shape in turn takes the states that it matches from those that are left.
simd fn winning_shapes(blocks: [Block], stack: [Shape]) -> List<Bool> {
  claim result.size == stack.size

  // An entry that's said not to win is the first match in no allowed state.
  tested claim every at in 0..stack.size {
    result[at] or every block in blocks {
      every place in 0..512 { not wins_at(stack, at, block, place) }
    }
  }

  var wins = List.filled(stack.size, false)
  if stack.is_empty() { return wins }
  for block in blocks {
    var left = block.allowed
    for at, shape in stack {
      stamp = shape.in_block(block)
      wins[at] |= has_any(stamp.inside(left))
      left = stamp.outside(left)
      if not has_any(left) { break }
    }
  }

  wins
}

spec fn wins_at(stack: [Shape], at: Int, block: Block, place: row.Place) -> Bool {
  row.has(block.allowed, place)
    and stack[at].matches(block, place)
    and every other in 0..at { not stack[other].matches(block, place) }
}
