// The allowed states, divided up by the value that a stack gives in each.
part proofs/palette

import ./cascade { Entry, is_unmatched, value_in }
import ./grid { first_row, next_row, reaches }
import ./labels { Labels, Lanes, Layout, label_at, label_in, relabeled, set_word, word_at }
import ./row { Row, Stamp }
import ./selector { Selector, State }
import ./sheet { Value }

// With this many, a pair of codes and a flag fit in a label.
pub const max_values = 11

// The code of a state whose value is in another palette.
pub const elsewhere = u8(15)

// Some of a stack's values, where none stands for unset. A state's code is its value's position.
pub data Palette { values: List<Value?>, codes: List<Labels>, states: List<Row> }

pub spec fn Palette.has(self, layout: Layout, state: State) -> Bool {
  grid.has(layout.allowed, state) and label_in(@codes, layout.lanes, state) != elsewhere
}

// Each state that the palette has is coded with the value that the stack gives it.
pub spec fn Palette.is_of(self, layout: Layout, stack: [Entry]) -> Bool {
  @values.size <= max_values and are_distinct(@values) and every state: State {
    not @has(layout, state)
      or (label_in(@codes, layout.lanes, state) < @values.size
        and @values[label_in(@codes, layout.lanes, state)] == value_in(stack, state)
        and (@states.is_empty() or grid.has(@states, state)))
  }
}

// The same, whatever the stack is.
pub spec fn Palette.is_valid(self, layout: Layout) -> Bool {
  @values.size <= max_values and are_distinct(@values) and every state: State {
    not @has(layout, state) or label_in(@codes, layout.lanes, state) < @values.size
  }
}

pub spec fn are_distinct(values: [Value?]) -> Bool {
  every i in 0..values.size {
    every j in 0..values.size { i == j or values[i] != values[j] }
  }
}

pub spec fn are_palettes_of(layout: Layout, stack: [Entry], palettes: [Palette]) -> Bool {
  (every palette in palettes { palette.is_of(layout, stack) }) and every state: State {
    not grid.has(layout.allowed, state) or any palette in palettes { palette.has(layout, state) }
  }
}

// Each entry in turn takes the states that it matches from those that are still unset.
pub simd fn divide(layout: Layout, stack: [Entry]) -> List<Palette> {
  claim are_palettes_of(layout, stack, result)

  (values, numbers) = number_values(stack)
  var palettes = List.filled_by(values.size.ceil_div(max_values), at => Palette {
    values: copy values[at * max_values..min((at + 1) * max_values, values.size)],
    codes: layout.filled(elsewhere),
    states: [],
  })

  var unset = copy layout.allowed
  proof nothing_is_coded_at_first(layout, stack, values, palettes)
  for done, entry in stack {
    invariant every state: State {
      grid.has(unset, state)
        == (grid.has(layout.allowed, state) and is_unmatched(stack, done, state))
    }

    give(edit palettes, layout, edit unset, entry.selector, numbers[done], stack, values)
  }

  give(edit palettes, layout, edit unset, Selector {}, 0, stack, values)
  if palettes.size > 1 { fill_in_states(edit palettes, layout, stack) }
  palettes
}

// Gives value number `number` to the unset states that the selector matches. The last two
// parameters are only for the claims.
inline fn give(
  edit palettes: [Palette],
  layout: Layout,
  edit unset: [Row],
  terms: Selector,
  number: Size,
  _stack: [Entry],
  _values: [Value?],
) {
  proved require are_chunks_of(_values, palettes),
    are_coded(layout, _stack, palettes, unset),
    number < _values.size
  proved require every state: State {
    if grid.has(unset, state) and terms.matches(state) {
      value_in(_stack, state) == _values[number]
    }
  }

  claim are_chunks_of(_values, palettes) and are_coded(layout, _stack, palettes, unset)
  claim every state: State {
    grid.has(unset, state) == (grid.has(old unset, state) and not terms.matches(state))
  }

  paint(
    edit palettes[number / max_values].codes,
    layout.lanes,
    edit unset,
    terms,
    u8(number % max_values),
  )
}

// Moves the states that the selector matches out of `unset`, and gives them this code.
inline fn paint(edit codes: [Labels], lanes: Lanes, edit unset: [Row], terms: Selector, code: u8) {
  proved require every state: State {
    if grid.has(unset, state) { lanes.has(Int(state) % 512 / 64) }
  }

  claim every state: State {
    is_taken = grid.has(old unset, state) and terms.matches(state)
    grid.has(unset, state) == (grid.has(old unset, state) and not is_taken)
      and label_in(codes, lanes, state)
        == if is_taken { code } else { label_in(old codes, lanes, state) }
  } by {
    grid.matches_by_row_and_place(terms, state)
  }

  stamp = Stamp.new(terms)
  var at = first_row(terms, unset.size)
  while at < unset.size {
    invariant is_painted(old codes, codes, lanes, old unset, unset, terms, stamp, code, at)

    taken = stamp.inside(unset[at])
    if row.has_any(taken) {
      unset[at] = stamp.outside(unset[at])
      paint_row(edit codes, lanes, at, taken, code)
    }

    at = next_row(terms, at)
  }
}

inline fn paint_row(edit codes: [Labels], lanes: Lanes, at: Size, states: Row, code: u8) {
  claim is_row_painted(old codes, codes, lanes, at, states, code, lanes.size)

  for k, lane in lanes {
    set_word(edit codes, lanes, at, k, relabeled(word_at(codes, lanes, at, k), states[lane], code))
  }
}

// Returns the different values, with none first, and the position of each entry's among them.
fn number_values(stack: [Entry]) -> (List<Value?>, List<Size>) {
  claim are_distinct(result.0) and result.0.size > 0 and result.0[0] is none
  claim result.1.size == stack.size and every at, number in result.1 {
    number < result.0.size and result.0[number] == stack[at].value
  }

  var values: List<Value?> = [none], known = Map<Value, Size>(), numbers = List<Size>()
  for done, entry in stack {
    invariant every value, number in known { number < values.size and values[number] == value }
    invariant every value in values {
      if value is some(given) { known.has(given) }
    }

    invariant numbers.size == done
      and every at, number in numbers { number < values.size and values[number] == stack[at].value }

    number = known.get_or_insert(entry.value, values.size)
    if number == values.size { values.push(entry.value) }
    numbers.push(number)
  }

  (values, numbers)
}

inline fn fill_in_states(edit palettes: [Palette], layout: Layout, _stack: [Entry]) {
  proved require are_palettes_of(layout, _stack, palettes)
  claim are_palettes_of(layout, _stack, palettes)

  for edit palette in palettes { palette.states = states_of(layout, palette.codes) }
}

simd fn states_of(layout: Layout, codes: [Labels]) -> List<Row> {
  claim every state: State {
    if grid.has(layout.allowed, state) and label_in(codes, layout.lanes, state) != elsewhere {
      grid.has(result, state)
    }
  }

  List.filled_by(layout.allowed.size, at => coded_in_row(layout, codes, at))
}

inline fn coded_in_row(layout: Layout, codes: [Labels], at: Size) -> Row {
  require at < layout.allowed.size
  claim every place in 0..512 {
    if row.has(layout.allowed[at], place)
        and label_at(codes, layout.lanes, at, place) != elsewhere {
      row.has(result, place)
    }
  }

  var found = layout.allowed[at]
  for k, lane in layout.lanes {
    found[lane] &= ~labels.states_with(word_at(codes, layout.lanes, at, k), elsewhere)
  }

  found
}

// Says whether any state has a value from each. `states` is left empty if a palette has them all.
pub simd fn Palette.meets(self, other: Palette) -> Bool {
  claim result
    or (not @states.is_empty() and not other.states.is_empty() and every state: State {
      not (grid.has(@states, state) and grid.has(other.states, state))
    })

  if @states.is_empty() or other.states.is_empty() { return true }
  for at, own in @states {
    if row.has_any(row.common(own, other.states[at])) { return true }
  }

  false
}
