// Masks as lists of rows with the states in order, for questions in which their order matters.
// State s is in row s / 512.
import ./mask { Mask }
import ./row { Row, Stamp, row_conditions, row_of }
import ./selector { Selector, State }

pub spec fn has(states: [Row], state: State) -> Bool {
  Int(state) / 512 < states.size and row.has(states[Int(state) / 512], Int(state) % 512)
}

// Masks have 2^n rows, up to 2^15.
pub spec fn is_size(rows: Size) -> Bool {
  1 <= rows <= 1 << 15 and rows == 1 << rows.trailing_zeros()
}

// How much memory `diff` and `compare` may spend on the masks that they work on at once.
const working_bytes = 160 << 20

// Returns how many masks of this size fit in that memory.
pub fn max_working_masks(row_count: Size) -> Size { working_bytes / (64 * row_count) }

// A mask with fewer than nine conditions is padded with states that it doesn't have.
pub fn rows_of(states: Mask) -> List<Row> {
  claim result.size == (states.words.size + 7) / 8
  claim every state: State { has(result, state) == states.has(state) }

  List.filled_by(
    (states.words.size + 7) / 8,
    at => row_of(lane => states.words.get(8 * at + lane) else 0),
  )
}

pub simd fn count(states: [Row]) -> Int { states.sum(own => own.sum(word => word.count_ones())) }

pub simd fn add_all(edit states: [Row], more: [Row]) {
  for at, edit own in states { own = row.union(own, more[at]) }
}

// The selector's higher conditions match this row.
pub spec fn reaches(terms: Selector, at: Size) -> Bool {
  terms.on & terms.off == 0
    and Int(terms.on >> row_conditions) & ~at == 0
    and Int(terms.off >> row_conditions) & at == 0
}

pub proof fn matches_by_row_and_place(terms: Selector, state: State) {
  claim terms.matches(state)
    == (reaches(terms, Int(state) / 512) and Stamp.new(terms).has(Int(state) % 512))
}

// Returns what the selector matches in row `at`.
pub inline fn stamp_in(terms: Selector, at: Size) -> Stamp {
  claim every state: State {
    Int(state) / 512 != at or result.has(Int(state) % 512) == terms.matches(state)
  }

  stamp = Stamp.new(terms)
  missed = (Int(terms.on >> row_conditions) & ~at) | (Int(terms.off >> row_conditions) & at)
  Stamp { ..stamp, lanes: if missed == 0 { stamp.lanes } else { 0 } }
}

// Visits just the rows that the selector reaches, in rising order.
pub inline fn for_each_row(terms: Selector, row_count: Size, visit: fn(Size)) {
  var at = first_row(terms, row_count)
  while at < row_count {
    visit(at)
    at = next_row(terms, at)
  }
}

pub inline fn first_row(terms: Selector, row_count: Size) -> Size {
  claim result >= row_count or reaches(terms, result)
  claim every at in 0..result { not reaches(terms, at) }

  if terms.on & terms.off != 0 { row_count } else { Int(terms.on >> row_conditions) }
}

// Counts upward in just the bits that the selector leaves free.
pub inline fn next_row(terms: Selector, at: Size) -> Size {
  proved require reaches(terms, at)
  claim result > at and reaches(terms, result) by bits
  claim every between: Size { not (at < between < result and reaches(terms, between)) } by bits

  fixed = Int((terms.on | terms.off) >> row_conditions)
  (((at | fixed) + 1) & ~fixed) | Int(terms.on >> row_conditions)
}

pub inline fn remove(edit states: [Row], terms: Selector) {
  stamp = Stamp.new(terms)
  for_each_row(terms, states.size, at => { states[at] = stamp.outside(states[at]) })
}
