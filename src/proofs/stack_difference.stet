part of stack_difference

// The stacks give different values in this allowed state.
pub spec fn is_seen(layout: Layout, left: [Entry], right: [Entry], state: State) -> Bool {
  grid.has(layout.allowed, state) and value_in(left, state) != value_in(right, state)
}

spec fn is_like(
  layout: Layout,
  left: [Entry],
  right: [Entry],
  state: State,
  example: State,
) -> Bool {
  not grid.has(layout.allowed, state)
    or (value_in(left, state) == value_in(left, example)
      and value_in(right, state) == value_in(right, example))
}

pub spec fn shows_only(contrast: Contrast, layout: Layout, left: [Entry], right: [Entry]) -> Bool {
  every found in contrast.differences {
    is_seen(layout, left, right, found.example) and every state: State {
      not contrast.lists(found, state) or is_like(layout, left, right, state, found.example)
    }
  }
}

// It lists just the differences between the two stacks.
pub spec fn is_between(contrast: Contrast, layout: Layout, left: [Entry], right: [Entry]) -> Bool {
  shows_only(contrast, layout, left, right) and every state: State {
    not is_seen(layout, left, right, state) or contrast.has(state)
  }
}

// It lists the differences of the first `i` left palettes, and of the next with `j` right ones.
spec fn has_all_before(
  contrast: Contrast,
  layout: Layout,
  left: Side,
  right: Side,
  i: Int,
  j: Int,
) -> Bool {
  every own in 0..left.palettes.size {
    every other in 0..right.palettes.size {
      not (own < i or (own == i and other < j))
        or has_all_of(
          contrast,
          layout,
          left.stack,
          right.stack,
          left.palettes[own],
          right.palettes[other],
        )
    }
  }
}

spec fn has_all_of(
  contrast: Contrast,
  layout: Layout,
  left: [Entry],
  right: [Entry],
  own: Palette,
  other: Palette,
) -> Bool {
  every state: State {
    not (own.has(layout, state)
        and other.has(layout, state)
        and is_seen(layout, left, right, state))
      or contrast.has(state)
  }
}

spec fn Key.is_for(self, left: [Value?], right: [Value?], count: Int) -> Bool {
  every code in 0..min(count, left.size) {
    code < 16
      and @first_label[code] == 1 + code * max_values
      and @same_code[code] == (right.find(left[code]) else 15)
  }
}

spec fn is_keyed(
  layout: Layout,
  left: Palette,
  right: Palette,
  key: Key,
  at: Size,
  place: Place,
  label: u8,
) -> Bool {
  a = label_at(left.codes, layout.lanes, at, place)
  b = label_at(right.codes, layout.lanes, at, place)
  if at < layout.allowed.size and row.has(layout.allowed[at], place) {
    label == key.label(a, b, false) or label == key.label(a, b, true)
  } else {
    label == forbidden
  }
}

spec fn is_keyed_up_to(
  cover: Cover,
  layout: Layout,
  left: Palette,
  right: Palette,
  key: Key,
  k: Int,
  end: Int,
) -> Bool {
  every state: State {
    at = Int(state) / 512
    place = Int(state) % 512
    at >= layout.allowed.size
      or not labels.is_before(layout.lanes, at, place, k, end)
      or is_keyed(layout, left, right, key, at, place, cover.label_in(state))
  }
}

// A state has a label just if the palettes give it different values, and the label says which.
spec fn is_label_for(
  layout: Layout,
  left: Palette,
  right: Palette,
  state: State,
  label: u8,
) -> Bool {
  if not grid.has(layout.allowed, state) { return label == forbidden }
  a = Int(label_in(left.codes, layout.lanes, state))
  b = Int(label_in(right.codes, layout.lanes, state))
  if a < left.values.size and b < right.values.size and left.values[a] != right.values[b] {
    label == 1 + a * max_values + b or label == 129 + a * max_values + b
  } else {
    label == unlabeled
  }
}

proof fn labels_show_differences(
  layout: Layout,
  left: [Entry],
  right: [Entry],
  own: Palette,
  other: Palette,
  cover: Cover,
  before: Contrast,
  after: Contrast,
) {
  require own.is_of(layout, left),
    other.is_of(layout, right),
    shows_only(before, layout, left, right),
    after.adds(before, cover)
  require every state: State {
    is_label_for(layout, own, other, state, cover.label_in(state))
  }

  claim shows_only(after, layout, left, right)
    and has_all_of(after, layout, left, right, own, other)

  prove every state: State {
    (cover.label_in(state) == forbidden) == not grid.has(layout.allowed, state)
      and is_real(cover.label_in(state))
        == (own.has(layout, state)
          and other.has(layout, state)
          and is_seen(layout, left, right, state))
  }

  prove every state: State {
    every example: State {
      if is_real(cover.label_in(example)) and cover.label_in(state) == cover.label_in(example) {
        is_like(layout, left, right, state, example)
      }
    }
  }
}

proof fn sorting_keeps_differences(
  layout: Layout,
  left: Side,
  right: Side,
  before: Contrast,
  after: Contrast,
) {
  require are_palettes_of(layout, left.stack, left.palettes),
    are_palettes_of(layout, right.stack, right.palettes)
  require shows_only(before, layout, left.stack, right.stack),
    has_all_before(before, layout, left, right, left.palettes.size, 0)
  require is_permutation(after.differences, before.differences),
    every found: Difference {
      every state: State { after.lists(found, state) == before.lists(found, state) }
    }

  claim shows_only(after, layout, left.stack, right.stack)
  claim every state: State {
    not is_seen(layout, left.stack, right.stack, state) or after.has(state)
  }

  prove every state: State {
    not is_seen(layout, left.stack, right.stack, state) or before.has(state)
  }
}
