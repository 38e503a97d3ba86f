// Masks as lists of rows with the states in order, for questions in which their order matters.
// State s is in row s / 512.
import ./mask { Mask }
import ./row { Row, Stamp, row_conditions, row_of }
import ./selector { Selector }

// A mask with fewer than nine conditions is padded with states that it doesn't have.
pub fn rows_of(states: Mask) -> List<Row> {
  states.words.chunks(8).map(words => row_of(lane => words.get(lane) else 0))
}

// Visits just the rows that the selector's higher conditions match, in rising order.
pub inline fn for_each_row(terms: Selector, row_count: Size, visit: fn(Size)) {
  if terms.on & terms.off != 0 { return }
  first = Int(terms.on >> row_conditions)
  free = (row_count - 1) & ~Int((terms.on | terms.off) >> row_conditions)
  var chosen = 0
  loop {
    visit(first | chosen)
    chosen = (chosen - free) & free  // This counts upward in just the bits of `free`.
    if chosen == 0 { return }
  }
}

pub inline fn remove(edit states: [Row], terms: Selector) {
  stamp = Stamp.new(terms)
  for_each_row(terms, states.size, at => { states[at] = stamp.outside(states[at]) })
}
