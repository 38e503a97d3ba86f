// Finds exactly where two styles differ.
import parallel
import sorted/numbers
import ./accident
import ./cover { Cover, label_of, selector_of }
import ./grid
import ./labels { Layout, forbidden, labels_of, relabeled, unlabeled }
import ./palette { Palette, elsewhere, max_values }
import ./row { Row }
import ./selector { Selector, State }
import ./sheet { Property, Style }
import ./survey { Survey }

// The states in which a property has the two values that it has in the example.
pub data Difference {
  example: State,

  // Both styles have both winners, so only their order or `!important` tells the styles apart.
  is_accident: Bool,

  // Its selectors are these of its Contrast's. Each has a state of its own, so a u32 is enough.
  start: u32,
  end: u32,
}

// All of two styles' differences in one property, in the order of their examples.
pub type Contrast {
  pub readonly property: Property,
  pub readonly differences: List<Difference> = [],

  // There can be millions of selectors, so their terms for the first sixteen conditions are kept
  // apart from the rest, which most sheets don't have.
  low_terms: List<(u16, u16)> = [],
  high_terms: List<(u8, u8)> = [],
}

pub inline fn Contrast.selector(self, at: Size) -> Selector {
  (on, off) = @low_terms[at]
  if @high_terms.is_empty() { return Selector { on, off } }
  (high_on, high_off) = @high_terms[at]
  Selector { on: u32(on) | (u32(high_on) << 16), off: u32(off) | (u32(high_off) << 16) }
}

// state_count is the number of allowed states in which any property differs. Only those properties
// have a contrast.
pub data Comparison { left: Style, right: Style, state_count: Int, contrasts: List<Contrast> }

pub fn Comparison.difference_count(self) -> Int { @contrasts.sum(found => found.differences.size) }

// Compares each pair of these styles, and puts the pairs that are most alike first.
pub fn compare_all(survey: Survey, styles: [Style]) -> List<Comparison> {
  var pairs = List<Pair>()
  for left in 0..styles.size {
    for right in left + 1..styles.size {
      pairs.push(Pair { left, right, differing: List.filled(survey.allowed.size, row.empty) })
    }
  }

  if pairs.is_empty() { return [] }
  layout = Layout.new(survey.allowed)
  has_high_terms = survey.sheet.conditions.size > 16
  for property in 0..survey.sheet.properties.size {
    rankings = accident.rankings(survey, property, styles)
    palettes =
      parallel.map(styles, style => palette.divide(layout, survey.winners(style, property).entries))
    pairs.parallel_each((_, edit pair) => {
      accidents = accident.states(layout.allowed, rankings[pair.left], rankings[pair.right])
      var found = Contrast { property }, space = Cover.new(layout)
      for own in palettes[pair.left] {
        for other in palettes[pair.right] {
          if not own.meets(other) { continue }
          label_differences(edit space, layout, own, other, accidents)
          add_all(edit pair.differing, space.labeled())
          space.describe()
          found.add(edit space, has_high_terms)
        }
      }

      found.differences.sort_by_int(difference => difference.example)
      if found.differences.size > 0 { pair.contrasts.push(found) }
    })
  }

  var comparisons = List<Comparison>()
  for pair in take pairs {
    comparisons.push(Comparison {
      left: styles[pair.left],
      right: styles[pair.right],
      state_count: pair.differing.sum(states => states.sum(word => word.count_ones())),
      contrasts: pair.contrasts,
    })
  }

  comparisons.sort_by(comparison => (comparison.state_count, comparison.difference_count()))
  comparisons
}

// A comparison in progress, of the styles at two positions in the list of those that were chosen.
data Pair { left: Size, right: Size, differing: List<Row>, contrasts: List<Contrast> = [] }

simd fn add_all(edit states: [Row], more: [Row]) {
  for at, edit own in states { own = row.union(own, more[at]) }
}

// A label has this added if it's for accidents.
const accident_label = u8(128)

// Gives each pair of different values its own label.
simd fn label_differences(
  edit space: Cover,
  layout: Layout,
  left: Palette,
  right: Palette,
  accidents: [Row],
) {
  proved require grid.is_size(space.row_count)
  claim space.is_labeled() and space.row_count == (old space).row_count

  var same_code = [elsewhere; 16], first_label = [unlabeled; 16]
  for code, value in left.values {
    if right.values.find(value) is some(same) { same_code[code] = u8(same) }
    first_label[code] = u8(1 + code * max_values)
  }

  space.label((at, position) => {
    lane = layout.lanes[position]
    a = left.codes[at * layout.lanes.size + position]
    b = right.codes[at * layout.lanes.size + position]
    accidental = if accidents.is_empty() { 0 } else { accidents[at][lane] }
    made = labels_of(k => {
      label = (first_label[a[k] & 15] & 127) + (b[k] & 15)
      differs = (same_code[a[k] & 15] != b[k]) & (max(a[k], b[k]) != elsewhere)
      flagged = if (accidental >> k) & 1 == 1 { label | accident_label } else { label }
      if differs { flagged } else { unlabeled }
    })

    relabeled(made, ~layout.allowed[at][lane], forbidden)
  })
}

// Adds a difference for each label that has been described.
simd fn Contrast.add(edit self, edit space: Cover, has_high_terms: Bool) {
  numbers.sort_u64s(edit space.cubes)
  cubes = space.cubes[..]
  base = @low_terms.size
  @low_terms.reserve_exact(cubes.size)
  for cube in cubes {
    Selector { on, off } = selector_of(cube)
    @low_terms.push((u16(on & 0xffff), u16(off & 0xffff)))
    if has_high_terms { @high_terms.push((u8(on >> 16), u8(off >> 16))) }
  }

  var end = 0
  while end < cubes.size {
    start = end
    label = label_of(cubes[start])
    var least = u32.max_value()
    while end < cubes.size and label_of(cubes[end]) == label {
      least = min(least, selector_of(cubes[end]).on)
      end += 1
    }

    @differences.push(Difference {
      example: space.first_state(label, least),
      is_accident: label & accident_label != 0,
      start: u32(base + start),
      end: u32(base + end),
    })
  }
}
