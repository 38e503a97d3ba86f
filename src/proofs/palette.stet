part of palette

spec fn are_chunks_of(values: [Value?], palettes: [Palette]) -> Bool {
  palettes.size == (values.size + max_values - 1) / max_values and every at, palette in palettes {
    palette.states.is_empty()
      and palette.values.size == min(max_values, values.size - at * max_values)
      and are_distinct(palette.values)
      and every code, value in palette.values { value == values[at * max_values + code] }
  }
}

// Every allowed state is either still unset, or has its value's code.
spec fn are_coded(layout: Layout, stack: [Entry], palettes: [Palette], unset: [Row]) -> Bool {
  are_all_of(layout, stack, palettes) and every state: State {
    if grid.has(unset, state) {
      grid.has(layout.allowed, state)
    } else {
      not grid.has(layout.allowed, state) or any palette in palettes { palette.has(layout, state) }
    }
  }
}

spec fn are_all_of(layout: Layout, stack: [Entry], palettes: [Palette]) -> Bool {
  every palette in palettes { palette.is_of(layout, stack) }
}

proof fn nothing_is_coded_at_first(
  layout: Layout,
  stack: [Entry],
  values: [Value?],
  palettes: [Palette],
) {
  require are_chunks_of(values, palettes)
  require every palette in palettes {
    every at in 0..layout.allowed.size {
      every place in 0..512 {
        not layout.lanes.has(place / 64)
          or label_at(palette.codes, layout.lanes, at, place) == elsewhere
      }
    }
  }

  claim are_coded(layout, stack, palettes, layout.allowed)
}

// The first `count` lanes of row `at` are done.
spec fn is_row_painted(
  before: [Labels],
  codes: [Labels],
  lanes: Lanes,
  at: Size,
  states: Row,
  code: u8,
  count: Int,
) -> Bool {
  every other: Size {
    every place in 0..512 {
      is_taken =
        other == at and row.has(states, place) and lanes.find(place / 64) is some(k) and k < count
      label_at(codes, lanes, other, place)
        == if is_taken { code } else { label_at(before, lanes, other, place) }
    }
  }
}

// The rows before `end` are done.
spec fn is_painted(
  codes_before: [Labels],
  codes: [Labels],
  lanes: Lanes,
  unset_before: [Row],
  unset: [Row],
  terms: Selector,
  stamp: Stamp,
  code: u8,
  end: Int,
) -> Bool {
  unset.size == unset_before.size and every at: Size {
    every place in 0..512 {
      is_done = at < end
      is_taken = at < unset.size
        and is_done
        and reaches(terms, at)
        and stamp.has(place)
        and row.has(unset_before[at], place)
      (at >= unset.size
          or row.has(unset[at], place) == (row.has(unset_before[at], place) and not is_taken))
        and label_at(codes, lanes, at, place)
          == if is_taken and lanes.has(place / 64) {
            code
          } else {
            label_at(codes_before, lanes, at, place)
          }
    }
  }
}
