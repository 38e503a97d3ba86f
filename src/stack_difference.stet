// Finds exactly where two stacks give different values. `diff` asks that of two styles, and
// `compare` of two versions of one.
part proofs/stack_difference

import ./cascade { Entry, value_in }
import ./contrast { Contrast, Difference, accident_label }
import ./cover { Cover, is_real }
import ./grid
import ./labels {
  Labels, Layout, forbidden, label_at, label_in, labels_of, relabeled, unlabeled, word_at,
}
import ./palette { Palette, are_palettes_of, elsewhere, max_values }
import ./row { Place, Row }
import ./selector { State }
import ./sheet { Property, Value }

// One style's winners for a property, and the states in which they give each value.
pub data Side { stack: [Entry], palettes: List<Palette> }

pub fn Side.new(layout: Layout, stack: [Entry]) -> Side {
  claim result.stack == stack and are_palettes_of(layout, stack, result.palettes)

  Side { stack, palettes: palette.divide(layout, stack) }
}

// Lists where two stacks differ, with one difference for each pair of values, and adds those states
// to `differing`. The stacks may come from different sheets, so nothing is called an accident.
pub fn between(
  layout: Layout,
  property: Property,
  left: [Entry],
  right: [Entry],
  edit differing: [Row],
) -> Contrast {
  proved require grid.is_size(layout.allowed.size)
  claim result.property == property and shows_only(result, layout, left, right)
  claim every state: State { not is_seen(layout, left, right, state) or result.has(state) }

  (own, other) = (Side.new(layout, left), Side.new(layout, right))
  var cover = Cover.new(layout)
  between_sides(edit cover, layout, property, own, other, [], edit differing)
}

// Lists the differences between two sides, and adds their states to `differing`.
pub fn between_sides(
  edit cover: Cover,
  layout: Layout,
  property: Property,
  left: Side,
  right: Side,
  accidents: [Row],
  edit differing: [Row],
) -> Contrast {
  proved require cover.fits(layout), grid.is_size(layout.allowed.size)
  proved require are_palettes_of(layout, left.stack, left.palettes),
    are_palettes_of(layout, right.stack, right.palettes)
  claim cover.fits(layout)
  claim result.property == property and shows_only(result, layout, left.stack, right.stack)
  claim every state: State {
    not is_seen(layout, left.stack, right.stack, state) or result.has(state)
  }

  var found = Contrast.new(property)
  for i, own in left.palettes {
    for j, other in right.palettes {
      invariant has_all_before(found, layout, left, right, i, j)

      spec before = found
      if own.meets(other) {
        label_differences(edit cover, layout, own, other, accidents)
        grid.add_all(edit differing, cover.labeled())
        cover.describe()
        found.add(cover)
        proof labels_show_differences(
          layout, left.stack, right.stack, own, other, cover, before, found,
        )
      }
    }
  }

  spec unsorted = found
  found.sort_by_example()
  proof sorting_keeps_differences(layout, left, right, unsorted, found)
  found
}

// Gives each pair of different values its own label.
simd fn label_differences(
  edit cover: Cover,
  layout: Layout,
  left: Palette,
  right: Palette,
  accidents: [Row],
) {
  proved require cover.fits(layout), grid.is_size(layout.allowed.size)
  claim cover.fits(layout) and cover.is_labeled()
  claim if left.is_valid(layout) and right.is_valid(layout) {
    every state: State {
      is_label_for(layout, left, right, state, cover.label_in(state))
    }
  }

  key = Key.new(left.values, right.values)
  cover.clear()
  for k in 0..layout.lanes.size {
    invariant cover.fits(layout)
      and cover.is_labeled_up_to(k, 0)
      and is_keyed_up_to(cover, layout, left, right, key, k, 0)

    for at in 0..layout.allowed.size {
      invariant cover.fits(layout)
        and cover.is_labeled_up_to(k, at)
        and is_keyed_up_to(cover, layout, left, right, key, k, at)

      cover.set(at, k, difference_word(layout, left, right, key, accidents, at, k))
    }
  }

  prove every state: State {
    if left.is_valid(layout) and right.is_valid(layout) {
      is_label_for(layout, left, right, state, cover.label_in(state))
    }
  }
}

// For each of the left palette's codes, the right's code for that value, and the first of its
// labels.
data Key { same_code: [u8; 16], first_label: [u8; 16] }

fn Key.new(left: [Value?], right: [Value?]) -> Key {
  claim result.is_for(left, right, left.size)

  var key = Key { same_code: [elsewhere; 16], first_label: [unlabeled; 16] }
  for code, value in left {
    if right.find(value) is some(same) { key.same_code[code] = u8(same) }
    key.first_label[code] = u8(1 + code * max_values)
  }

  key
}

inline fn Key.label(self, a: u8, b: u8, is_accident: Bool) -> u8 {
  label = (@first_label[a & 15] & 127) + (b & 15)
  differs = (@same_code[a & 15] != b) & (max(a, b) != elsewhere)
  flagged = if is_accident { label | accident_label } else { label }
  if differs { flagged } else { unlabeled }
}

inline fn difference_word(
  layout: Layout,
  left: Palette,
  right: Palette,
  key: Key,
  accidents: [Row],
  at: Size,
  k: Size,
) -> Labels {
  claim k < layout.lanes.size and at < layout.allowed.size and every place in 0..512 {
    place / 64 != layout.lanes[k]
      or is_keyed(layout, left, right, key, at, place, result[place % 64])
  }

  lane = layout.lanes[k]
  a = word_at(left.codes, layout.lanes, at, k)
  b = word_at(right.codes, layout.lanes, at, k)
  accidental = if accidents.is_empty() { 0 } else { accidents[at][lane] }
  made = labels_of(bit => key.label(a[bit], b[bit], (accidental >> bit) & 1 == 1))
  relabeled(made, ~layout.allowed[at][lane], forbidden)
}
