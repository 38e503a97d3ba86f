// The allowed states in as few rows as is easy, for questions in which their order doesn't matter.
//
// The nine conditions that the constraints mention least vary within a row. Each combination of the
// others is a block, and is left out if it has no allowed state. The example's 128 rows become 24.
import ./row { Place, Row, Stamp, has_any, row_conditions }
import ./selector { Condition, Selector }
import ./sheet { Sheet }

// `false_terms` are the terms that hold nowhere in the block, packed as `Selector.word` does.
pub data Block { allowed: Row, false_terms: u64 }

pub type Space {
  pub readonly blocks: List<Block>,

  // For each byte of a set of conditions, those of them that vary within a row, by their places.
  inner: [[u16; 256]; 3],

  // For each place in a row, which of those conditions are on there.
  on_at: [u32; 512],
}

// A selector's mask in a space, which is never stored: each row is either the stamp's or empty.
pub data Shape { terms: u64, stamp: Stamp }

pub fn Space.new(sheet: Sheet) -> Space {
  forbidden = sheet.constraints.flat_map(constraint => constraint.forbidden())

  // A sheet with fewer than nine conditions gets some that no rule mentions.
  var conditions: List<Condition> =
    List.filled_by(max(sheet.conditions.size, row_conditions), c => c)
  conditions.sort_by(c => forbidden.count(terms => (terms.on | terms.off) & selector.bit(c) != 0))

  var made = Space { blocks: [], inner: [[0; 256]; 3], on_at: [0; 512] }
  for place, condition in conditions[..row_conditions] {
    for byte in 0..256 {
      made.inner[condition / 8][byte] |= u16((byte >> (condition % 8)) & 1) << place
    }

    for at in 0..512 { made.on_at[at] |= u32((at >> place) & 1) << condition }
  }

  var blocks: List<Block> = [Block { allowed: [u64.max_value(); 8], false_terms: 0 }]
  for condition in conditions[row_conditions..] {
    for at in 0..blocks.size {
      off = blocks[at]
      bit = selector.bit(condition)
      blocks.push(Block { ..off, false_terms: off.false_terms | Selector { off: bit }.word() })
      blocks[at].false_terms |= Selector { on: bit }.word()
    }
  }

  for terms in forbidden {
    shape = made.shape(terms)
    for edit block in blocks { block.allowed = shape.in_block(block).outside(block.allowed) }
  }

  made.blocks = blocks.filter(block => has_any(block.allowed))
  made
}

pub inline fn Space.shape(self, terms: Selector) -> Shape {
  Shape {
    terms: terms.word(),
    stamp: Stamp.new(Selector { on: @places(terms.on), off: @places(terms.off) }),
  }
}

// Returns the terms that are false in one state.
pub inline fn Space.false_terms(self, block: Block, place: Place) -> u64 {
  block.false_terms | Selector { on: @on_at[511 - place], off: @on_at[place] }.word()
}

inline fn Space.places(self, conditions: u32) -> u32 {
  @inner[0][conditions & 0xff] | @inner[1][(conditions >> 8) & 0xff] | @inner[2][conditions >> 16]
}

pub inline fn Shape.reaches(self, block: Block) -> Bool { @terms & block.false_terms == 0 }

pub spec fn Shape.matches(self, block: Block, place: Place) -> Bool {
  @reaches(block) and @stamp.has(place)
}

pub inline fn Shape.in_block(self, block: Block) -> Stamp {
  Stamp { bits: @stamp.bits, lanes: if @reaches(block) { @stamp.lanes } else { 0 } }
}
