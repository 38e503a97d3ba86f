part of difference

spec fn is_side_of(
  survey: Survey,
  layout: Layout,
  style: Style,
  property: Property,
  side: Side,
) -> Bool {
  are_winners_of(survey.space, survey.ranked.stack_at(style, property), side.stack)
    and are_palettes_of(layout, side.stack, side.palettes)
}

spec fn are_sides_of(
  survey: Survey,
  layout: Layout,
  styles: [Style],
  property: Property,
  sides: [Side],
) -> Bool {
  sides.size == styles.size
    and every at in 0..styles.size { is_side_of(survey, layout, styles[at], property, sides[at]) }
}

spec fn are_exact(sheet: Sheet, comparisons: [Comparison]) -> Bool {
  every pair in comparisons { pair.is_exact(sheet) }
}

spec fn is_compared(comparisons: [Comparison], left: Style, right: Style) -> Bool {
  any pair in comparisons { pair.left == left and pair.right == right }
}

// Each two of the first `count` styles are compared.
spec fn has_pairs_up_to(comparisons: [Comparison], styles: [Style], count: Int) -> Bool {
  every right in 0..min(count, styles.size) {
    every left in 0..right { is_compared(comparisons, styles[left], styles[right]) }
  }
}

spec fn has_pair(pairs: [Pair], left: Int, right: Int) -> Bool {
  any pair in pairs { pair.left == left and pair.right == right }
}

spec fn are_same_pairs(before: [Pair], pairs: [Pair]) -> Bool {
  pairs.size == before.size and every at, pair in pairs {
    pair.left == before[at].left and pair.right == before[at].right
  }
}

// The pair is exact in the first `count` properties.
spec fn Pair.is_exact(self, sheet: Sheet, styles: [Style], count: Int) -> Bool {
  @left < styles.size
    and @right < styles.size
    and (every contrast in @contrasts { is_true(contrast, sheet, styles[@left], styles[@right]) })
    and every property in 0..count {
      misses_none(@contrasts, sheet, styles[@left], styles[@right], property)
    }
}

// The first `count` pairs have gone on to be exact in this property too.
spec fn are_compared_up_to(
  sheet: Sheet,
  styles: [Style],
  property: Int,
  before: [Pair],
  pairs: [Pair],
  count: Int,
) -> Bool {
  are_same_pairs(before, pairs) and every at in 0..pairs.size {
    not before[at].is_exact(sheet, styles, property)
      or pairs[at].is_exact(sheet, styles, if at < count { property + 1 } else { property })
  }
}

spec fn is_result_of(styles: [Style], pair: Pair, comparison: Comparison) -> Bool {
  styles.get(pair.left) == comparison.left
    and styles.get(pair.right) == comparison.right
    and comparison.contrasts == pair.contrasts
}

proof fn stacks_differ_as_styles_do(
  sheet: Sheet,
  left: Style,
  right: Style,
  property: Property,
  own: [Entry],
  other: [Entry],
  state: State,
) {
  require gives_values(sheet, left, property, own),
    gives_values(sheet, right, property, other),
    is_allowed(sheet, state)
  claim differ(sheet, left, right, property, state)
    == (value_in(own, state) != value_in(other, state))

  if value_in(own, state) is some(value) {
    prove meaning.has_value(sheet, left, property, state, value)
  }

  if value_in(other, state) is some(value) {
    prove meaning.has_value(sheet, right, property, state, value)
  }
}

proof fn same_winners_agree(
  survey: Survey,
  styles: [Style],
  pair: Pair,
  property: Property,
  winners: [Entry],
) {
  require pair.is_exact(survey.sheet, styles, property)
  require every style in styles {
    are_winners_of(survey.space, survey.ranked.stack_at(style, property), winners)
  }

  claim pair.is_exact(survey.sheet, styles, property + 1)

  (left, right) = (styles[pair.left], styles[pair.right])
  winners_give_values(survey, left, property, winners)
  winners_give_values(survey, right, property, winners)
}

proof fn one_more_property(
  survey: Survey,
  layout: Layout,
  styles: [Style],
  before: Pair,
  after: Pair,
  found: Contrast,
  own: Side,
  other: Side,
) {
  spec sheet = survey.sheet

  require layout.allowed == survey.allowed, before.left < styles.size, before.right < styles.size

  spec left = styles[before.left]
  spec right = styles[before.right]

  require gives_values(sheet, left, found.property, own.stack),
    gives_values(sheet, right, found.property, other.stack),
    is_between(found, layout, own.stack, other.stack)

  require after.left == before.left, after.right == before.right
  require after.contrasts
    == if found.differences.size > 0 { before.contrasts + [found] } else { before.contrasts }

  claim if before.is_exact(sheet, styles, found.property) {
    after.is_exact(sheet, styles, found.property + 1)
  }

  prove every state: State {
    is_seen(layout, own.stack, other.stack, state)
      == (is_allowed(sheet, state) and differ(sheet, left, right, found.property, state))
  } by {
    if is_allowed(sheet, state) {
      stacks_differ_as_styles_do(sheet, left, right, found.property, own.stack, other.stack, state)
    }
  }

  prove found.differences.is_empty() or is_true(found, sheet, left, right)

  prove misses_none(after.contrasts, sheet, left, right, found.property)
}

proof fn every_property_is_compared(
  survey: Survey,
  styles: [Style],
  pair: Pair,
  comparison: Comparison,
) {
  require pair.is_exact(survey.sheet, styles, survey.sheet.properties.size),
    is_result_of(styles, pair, comparison)
  claim comparison.is_exact(survey.sheet)

  prove every property: Property {
    if property >= survey.sheet.properties.size {
      misses_none(comparison.contrasts, survey.sheet, comparison.left, comparison.right, property)
    }
  } by {
    prove every state: State {
      not differ(survey.sheet, comparison.left, comparison.right, property, state)
    } by {
      cascade.first_match_wins(
        survey.sheet,
        comparison.left,
        property,
        survey.ranked.stack_at(comparison.left, property),
        state,
      )
      cascade.first_match_wins(
        survey.sheet,
        comparison.right,
        property,
        survey.ranked.stack_at(comparison.right, property),
        state,
      )
    }
  }
}

spec fn Kinds.are_of(self, survey: Survey, styles: [Style], property: Property) -> Bool {
  @numbers.size == styles.size and every at, number in @numbers {
    number < @models.size and are_alike_in(survey.sheet, styles[at], @models[number], property)
  }
}

// The two styles have the same value in every state.
spec fn are_alike_in(sheet: Sheet, style: Style, other: Style, property: Property) -> Bool {
  every state: State {
    every value: Value {
      meaning.has_value(sheet, style, property, state, value)
        == meaning.has_value(sheet, other, property, state, value)
    }
  }
}

spec fn Kinds.are_same_in(self, pair: Pair) -> Bool {
  @numbers.get(pair.left) == @numbers.get(pair.right)
}

proof fn alike_stacks_agree(survey: Survey, style: Style, other: Style, property: Property) {
  spec own = survey.ranked.stack_at(style, property)
  spec others = survey.ranked.stack_at(other, property)

  require every state: State { value_in(own, state) == value_in(others, state) }

  claim are_alike_in(survey.sheet, style, other, property)

  prove every state: State {
    every value: Value {
      meaning.has_value(survey.sheet, style, property, state, value)
        == meaning.has_value(survey.sheet, other, property, state, value)
    }
  } by {
    cascade.first_match_wins(survey.sheet, style, property, own, state)
    cascade.first_match_wins(survey.sheet, other, property, others, state)
  }
}

proof fn kinds_give_values(
  survey: Survey,
  layout: Layout,
  styles: [Style],
  property: Property,
  kinds: Kinds,
  sides: [Side],
  at: Size,
) {
  require kinds.are_of(survey, styles, property),
    are_sides_of(survey, layout, kinds.models, property, sides),
    at < styles.size
  claim gives_values(survey.sheet, styles[at], property, sides[kinds.numbers[at]].stack)

  kind = kinds.numbers[at]
  winners_give_values(survey, kinds.models[kind], property, sides[kind].stack)
}

proof fn one_kind_agrees(
  survey: Survey,
  styles: [Style],
  property: Property,
  kinds: Kinds,
  pair: Pair,
) {
  require kinds.are_of(survey, styles, property),
    kinds.are_same_in(pair),
    pair.is_exact(survey.sheet, styles, property)
  claim pair.is_exact(survey.sheet, styles, property + 1)
}
