// The allowed states, divided up by the value that a stack gives in each.
import ./cascade { Entry }
import ./grid { for_each_row }
import ./labels { Labels, Layout, relabeled }
import ./row { Row, Stamp }
import ./sheet { Value }

// With this many, a pair of codes and a flag fit in a label.
pub const max_values = 11

// The code of a state whose value is in another palette.
pub const elsewhere = u8(15)

// Some of a stack's values, where none stands for unset. A state's code is its value's position.
pub data Palette { values: List<Value?>, codes: List<Labels>, states: List<Row> }

// Each entry in turn takes the states that it matches from those that are still unset.
pub simd fn divide(layout: Layout, stack: [Entry]) -> List<Palette> {
  var numbers = Map<Value?, Size>()
  numbers[none] = 0
  entry_numbers = stack.map(entry => {
    next = numbers.size
    Size(numbers.get_or_insert(entry.value, next))
  })

  var palettes = numbers.keys().chunks(max_values).map(values => Palette {
    values: copy values,
    codes: List.filled(layout.word_count(), [elsewhere; 64]),
    states: [],
  })

  var unset = copy layout.allowed
  width = layout.lanes.size
  for k, entry in stack {
    edit codes = palettes[entry_numbers[k] / max_values].codes
    code = u8(entry_numbers[k] % max_values)
    stamp = Stamp.new(entry.selector)
    for place, lane in layout.lanes {
      if (stamp.lanes >> lane) & 1 == 0 { continue }
      for_each_row(entry.selector, unset.size, at => {
        taken = unset[at][lane] & stamp.bits
        unset[at][lane] ^= taken
        codes[at * width + place] = relabeled(codes[at * width + place], taken, code)
      })
    }
  }

  edit first = palettes[0].codes
  for place, lane in layout.lanes {
    for at, left in unset {
      first[at * width + place] = relabeled(first[at * width + place], left[lane], 0)
    }
  }

  if palettes.size > 1 {
    for edit palette in palettes { palette.states = states_of(layout, palette.codes) }
  }

  palettes
}

simd fn states_of(layout: Layout, codes: [Labels]) -> List<Row> {
  var states = copy layout.allowed
  for at, edit found in states {
    for place, lane in layout.lanes {
      found[lane] &= ~labels.states_with(codes[at * layout.lanes.size + place], elsewhere)
    }
  }

  states
}

// Says whether any state has a value from each. `states` is left empty if a palette has them all.
pub simd fn Palette.meets(self, other: Palette) -> Bool {
  if @states.is_empty() or other.states.is_empty() { return true }
  for at, own in @states {
    if row.has_any(row.common(own, other.states[at])) { return true }
  }

  false
}
