part of difference

// The stacks give different values in this allowed state.
pub spec fn is_seen(layout: Layout, left: [Entry], right: [Entry], state: State) -> Bool {
  grid.has(layout.allowed, state) and value_in(left, state) != value_in(right, state)
}

spec fn is_like(
  layout: Layout,
  left: [Entry],
  right: [Entry],
  state: State,
  example: State,
) -> Bool {
  not grid.has(layout.allowed, state)
    or (value_in(left, state) == value_in(left, example)
      and value_in(right, state) == value_in(right, example))
}

pub spec fn shows_only(contrast: Contrast, layout: Layout, left: [Entry], right: [Entry]) -> Bool {
  every found in contrast.differences {
    is_seen(layout, left, right, found.example) and every state: State {
      not contrast.lists(found, state) or is_like(layout, left, right, state, found.example)
    }
  }
}

// It lists just the differences between the two stacks.
spec fn is_between(contrast: Contrast, layout: Layout, left: [Entry], right: [Entry]) -> Bool {
  shows_only(contrast, layout, left, right) and every state: State {
    not is_seen(layout, left, right, state) or contrast.has(state)
  }
}

// It lists the differences of the first `i` left palettes, and of the next with `j` right ones.
spec fn has_all_before(
  contrast: Contrast,
  layout: Layout,
  left: Side,
  right: Side,
  i: Int,
  j: Int,
) -> Bool {
  every own in 0..left.palettes.size {
    every other in 0..right.palettes.size {
      not (own < i or (own == i and other < j))
        or has_all_of(
          contrast,
          layout,
          left.stack,
          right.stack,
          left.palettes[own],
          right.palettes[other],
        )
    }
  }
}

spec fn has_all_of(
  contrast: Contrast,
  layout: Layout,
  left: [Entry],
  right: [Entry],
  own: Palette,
  other: Palette,
) -> Bool {
  every state: State {
    not (own.has(layout, state)
        and other.has(layout, state)
        and is_seen(layout, left, right, state))
      or contrast.has(state)
  }
}

spec fn Key.is_for(self, left: [Value?], right: [Value?], count: Int) -> Bool {
  every code in 0..min(count, left.size) {
    code < 16
      and @first_label[code] == 1 + code * max_values
      and @same_code[code] == (right.find(left[code]) else 15)
  }
}

spec fn is_keyed(
  layout: Layout,
  left: Palette,
  right: Palette,
  key: Key,
  at: Size,
  place: Place,
  label: u8,
) -> Bool {
  a = label_at(left.codes, layout.lanes, at, place)
  b = label_at(right.codes, layout.lanes, at, place)
  if at < layout.allowed.size and row.has(layout.allowed[at], place) {
    label == key.label(a, b, false) or label == key.label(a, b, true)
  } else {
    label == forbidden
  }
}

spec fn is_keyed_up_to(
  cover: Cover,
  layout: Layout,
  left: Palette,
  right: Palette,
  key: Key,
  k: Int,
  end: Int,
) -> Bool {
  every state: State {
    at = Int(state) / 512
    place = Int(state) % 512
    at >= layout.allowed.size
      or not labels.is_before(layout.lanes, at, place, k, end)
      or is_keyed(layout, left, right, key, at, place, cover.label_in(state))
  }
}

// A state has a label just if the palettes give it different values, and the label says which.
spec fn is_label_for(
  layout: Layout,
  left: Palette,
  right: Palette,
  state: State,
  label: u8,
) -> Bool {
  if not grid.has(layout.allowed, state) { return label == forbidden }
  a = Int(label_in(left.codes, layout.lanes, state))
  b = Int(label_in(right.codes, layout.lanes, state))
  if a < left.values.size and b < right.values.size and left.values[a] != right.values[b] {
    label == 1 + a * max_values + b or label == 129 + a * max_values + b
  } else {
    label == unlabeled
  }
}

proof fn labels_show_differences(
  layout: Layout,
  left: [Entry],
  right: [Entry],
  own: Palette,
  other: Palette,
  cover: Cover,
  before: Contrast,
  after: Contrast,
) {
  require own.is_of(layout, left),
    other.is_of(layout, right),
    shows_only(before, layout, left, right),
    after.adds(before, cover)
  require every state: State {
    is_label_for(layout, own, other, state, cover.label_in(state))
  }

  claim shows_only(after, layout, left, right)
    and has_all_of(after, layout, left, right, own, other)

  prove every state: State {
    (cover.label_in(state) == forbidden) == not grid.has(layout.allowed, state)
      and is_real(cover.label_in(state))
        == (own.has(layout, state)
          and other.has(layout, state)
          and is_seen(layout, left, right, state))
  }

  prove every state: State {
    every example: State {
      if is_real(cover.label_in(example)) and cover.label_in(state) == cover.label_in(example) {
        is_like(layout, left, right, state, example)
      }
    }
  }
}

proof fn sorting_keeps_differences(
  layout: Layout,
  left: Side,
  right: Side,
  before: Contrast,
  after: Contrast,
) {
  require are_palettes_of(layout, left.stack, left.palettes),
    are_palettes_of(layout, right.stack, right.palettes)
  require shows_only(before, layout, left.stack, right.stack),
    has_all_before(before, layout, left, right, left.palettes.size, 0)
  require is_permutation(after.differences, before.differences),
    every found: Difference {
      every state: State { after.lists(found, state) == before.lists(found, state) }
    }

  claim shows_only(after, layout, left.stack, right.stack)
  claim every state: State {
    not is_seen(layout, left.stack, right.stack, state) or after.has(state)
  }

  prove every state: State {
    not is_seen(layout, left.stack, right.stack, state) or before.has(state)
  }
}

spec fn is_side_of(
  survey: Survey,
  layout: Layout,
  style: Style,
  property: Property,
  side: Side,
) -> Bool {
  are_winners_of(survey.space, survey.ranked.stack_at(style, property), side.stack)
    and are_palettes_of(layout, side.stack, side.palettes)
}

spec fn are_sides_of(
  survey: Survey,
  layout: Layout,
  styles: [Style],
  property: Property,
  sides: [Side],
) -> Bool {
  sides.size == styles.size
    and every at in 0..styles.size { is_side_of(survey, layout, styles[at], property, sides[at]) }
}

spec fn are_exact(sheet: Sheet, comparisons: [Comparison]) -> Bool {
  every pair in comparisons { pair.is_exact(sheet) }
}

spec fn is_compared(comparisons: [Comparison], left: Style, right: Style) -> Bool {
  any pair in comparisons { pair.left == left and pair.right == right }
}

// Each two of the first `count` styles are compared.
spec fn has_pairs_up_to(comparisons: [Comparison], styles: [Style], count: Int) -> Bool {
  every right in 0..min(count, styles.size) {
    every left in 0..right { is_compared(comparisons, styles[left], styles[right]) }
  }
}

spec fn has_pair(pairs: [Pair], left: Int, right: Int) -> Bool {
  any pair in pairs { pair.left == left and pair.right == right }
}

spec fn are_same_pairs(before: [Pair], pairs: [Pair]) -> Bool {
  pairs.size == before.size and every at, pair in pairs {
    pair.left == before[at].left and pair.right == before[at].right
  }
}

// The pair is exact in the first `count` properties.
spec fn Pair.is_exact(self, sheet: Sheet, styles: [Style], count: Int) -> Bool {
  @left < styles.size
    and @right < styles.size
    and (every contrast in @contrasts { is_true(contrast, sheet, styles[@left], styles[@right]) })
    and every property in 0..count {
      misses_none(@contrasts, sheet, styles[@left], styles[@right], property)
    }
}

// The first `count` pairs have gone on to be exact in this property too.
spec fn are_compared_up_to(
  sheet: Sheet,
  styles: [Style],
  property: Int,
  before: [Pair],
  pairs: [Pair],
  count: Int,
) -> Bool {
  are_same_pairs(before, pairs) and every at in 0..pairs.size {
    not before[at].is_exact(sheet, styles, property)
      or pairs[at].is_exact(sheet, styles, if at < count { property + 1 } else { property })
  }
}

spec fn is_result_of(styles: [Style], pair: Pair, comparison: Comparison) -> Bool {
  styles.get(pair.left) == comparison.left
    and styles.get(pair.right) == comparison.right
    and comparison.contrasts == pair.contrasts
}

// The stack gives the style's value in each allowed state.
pub spec fn gives_values(sheet: Sheet, style: Style, property: Property, stack: [Entry]) -> Bool {
  every state: State {
    every value: Value {
      not is_allowed(sheet, state)
        or meaning.has_value(sheet, style, property, state, value)
          == (value_in(stack, state) == value)
    }
  }
}

pub proof fn winners_give_values(
  survey: Survey,
  style: Style,
  property: Property,
  winners: [Entry],
) {
  require are_winners_of(survey.space, survey.ranked.stack_at(style, property), winners)
  claim gives_values(survey.sheet, style, property, winners)

  stack = survey.ranked.stack_at(style, property)
  prove every state: State {
    every value: Value {
      not is_allowed(survey.sheet, state)
        or meaning.has_value(survey.sheet, style, property, state, value)
          == (value_in(winners, state) == value)
    }
  } by {
    cascade.first_match_wins(survey.sheet, style, property, stack, state)
  }
}

proof fn stacks_differ_as_styles_do(
  sheet: Sheet,
  left: Style,
  right: Style,
  property: Property,
  own: [Entry],
  other: [Entry],
  state: State,
) {
  require gives_values(sheet, left, property, own),
    gives_values(sheet, right, property, other),
    is_allowed(sheet, state)
  claim differ(sheet, left, right, property, state)
    == (value_in(own, state) != value_in(other, state))

  if value_in(own, state) is some(value) {
    prove meaning.has_value(sheet, left, property, state, value)
  }

  if value_in(other, state) is some(value) {
    prove meaning.has_value(sheet, right, property, state, value)
  }
}

proof fn same_winners_agree(
  survey: Survey,
  styles: [Style],
  pair: Pair,
  property: Property,
  winners: [Entry],
) {
  require pair.is_exact(survey.sheet, styles, property)
  require every style in styles {
    are_winners_of(survey.space, survey.ranked.stack_at(style, property), winners)
  }

  claim pair.is_exact(survey.sheet, styles, property + 1)

  (left, right) = (styles[pair.left], styles[pair.right])
  winners_give_values(survey, left, property, winners)
  winners_give_values(survey, right, property, winners)
}

proof fn one_more_property(
  survey: Survey,
  layout: Layout,
  styles: [Style],
  before: Pair,
  after: Pair,
  found: Contrast,
  own: Side,
  other: Side,
) {
  spec sheet = survey.sheet

  require layout.allowed == survey.allowed, before.left < styles.size, before.right < styles.size

  spec left = styles[before.left]
  spec right = styles[before.right]

  require gives_values(sheet, left, found.property, own.stack),
    gives_values(sheet, right, found.property, other.stack),
    is_between(found, layout, own.stack, other.stack)

  require after.left == before.left, after.right == before.right
  require after.contrasts
    == if found.differences.size > 0 { before.contrasts + [found] } else { before.contrasts }

  claim if before.is_exact(sheet, styles, found.property) {
    after.is_exact(sheet, styles, found.property + 1)
  }

  prove every state: State {
    is_seen(layout, own.stack, other.stack, state)
      == (is_allowed(sheet, state) and differ(sheet, left, right, found.property, state))
  } by {
    if is_allowed(sheet, state) {
      stacks_differ_as_styles_do(sheet, left, right, found.property, own.stack, other.stack, state)
    }
  }

  prove found.differences.is_empty() or is_true(found, sheet, left, right)

  prove misses_none(after.contrasts, sheet, left, right, found.property)
}

proof fn every_property_is_compared(
  survey: Survey,
  styles: [Style],
  pair: Pair,
  comparison: Comparison,
) {
  require pair.is_exact(survey.sheet, styles, survey.sheet.properties.size),
    is_result_of(styles, pair, comparison)
  claim comparison.is_exact(survey.sheet)

  prove every property: Property {
    if property >= survey.sheet.properties.size {
      misses_none(comparison.contrasts, survey.sheet, comparison.left, comparison.right, property)
    }
  } by {
    prove every state: State {
      not differ(survey.sheet, comparison.left, comparison.right, property, state)
    } by {
      cascade.first_match_wins(
        survey.sheet,
        comparison.left,
        property,
        survey.ranked.stack_at(comparison.left, property),
        state,
      )
      cascade.first_match_wins(
        survey.sheet,
        comparison.right,
        property,
        survey.ranked.stack_at(comparison.right, property),
        state,
      )
    }
  }
}

spec fn Kinds.are_of(self, survey: Survey, styles: [Style], property: Property) -> Bool {
  @numbers.size == styles.size and every at, number in @numbers {
    number < @models.size and are_alike_in(survey.sheet, styles[at], @models[number], property)
  }
}

// The two styles have the same value in every state.
spec fn are_alike_in(sheet: Sheet, style: Style, other: Style, property: Property) -> Bool {
  every state: State {
    every value: Value {
      meaning.has_value(sheet, style, property, state, value)
        == meaning.has_value(sheet, other, property, state, value)
    }
  }
}

spec fn Kinds.are_same_in(self, pair: Pair) -> Bool {
  @numbers.get(pair.left) == @numbers.get(pair.right)
}

proof fn alike_stacks_agree(survey: Survey, style: Style, other: Style, property: Property) {
  spec own = survey.ranked.stack_at(style, property)
  spec others = survey.ranked.stack_at(other, property)

  require every state: State { value_in(own, state) == value_in(others, state) }

  claim are_alike_in(survey.sheet, style, other, property)

  prove every state: State {
    every value: Value {
      meaning.has_value(survey.sheet, style, property, state, value)
        == meaning.has_value(survey.sheet, other, property, state, value)
    }
  } by {
    cascade.first_match_wins(survey.sheet, style, property, own, state)
    cascade.first_match_wins(survey.sheet, other, property, others, state)
  }
}

proof fn kinds_give_values(
  survey: Survey,
  layout: Layout,
  styles: [Style],
  property: Property,
  kinds: Kinds,
  sides: [Side],
  at: Size,
) {
  require kinds.are_of(survey, styles, property),
    are_sides_of(survey, layout, kinds.models, property, sides),
    at < styles.size
  claim gives_values(survey.sheet, styles[at], property, sides[kinds.numbers[at]].stack)

  kind = kinds.numbers[at]
  winners_give_values(survey, kinds.models[kind], property, sides[kind].stack)
}

proof fn one_kind_agrees(
  survey: Survey,
  styles: [Style],
  property: Property,
  kinds: Kinds,
  pair: Pair,
) {
  require kinds.are_of(survey, styles, property),
    kinds.are_same_in(pair),
    pair.is_exact(survey.sheet, styles, property)
  claim pair.is_exact(survey.sheet, styles, property + 1)
}
