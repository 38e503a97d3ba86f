// Masks as lists of rows with the states in order, for questions in which their order matters.
// State s is in row s / 512.
import ./mask { Mask }
import ./row { Row, Stamp, row_conditions, row_of }
import ./selector { Selector, State }

pub spec fn has(states: [Row], state: State) -> Bool {
  Int(state) / 512 < states.size and row.has(states[Int(state) / 512], Int(state) % 512)
}

// A mask with fewer than nine conditions is padded with states that it doesn't have.
pub fn rows_of(states: Mask) -> List<Row> {
  claim result.size == (states.words.size + 7) / 8
  claim every state: State { has(result, state) == states.has(state) }

  List.filled_by(
    (states.words.size + 7) / 8,
    at => row_of(lane => states.words.get(8 * at + lane) else 0),
  )
}

// Visits just the rows that the selector's higher conditions match, in rising order.
pub inline fn for_each_row(terms: Selector, row_count: Size, visit: fn(Size)) {
  if terms.on & terms.off != 0 { return }
  first = Int(terms.on >> row_conditions)
  free = (row_count - 1) & ~Int((terms.on | terms.off) >> row_conditions)
  var chosen = 0
  loop {
    visit(first | chosen)
    chosen = (chosen - free) & free  // This counts upward in just the bits of `free`.
    if chosen == 0 { return }
  }
}

pub inline fn remove(edit states: [Row], terms: Selector) {
  stamp = Stamp.new(terms)
  for_each_row(terms, states.size, at => { states[at] = stamp.outside(states[at]) })
}
