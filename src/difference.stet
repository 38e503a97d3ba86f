// Compares each pair of styles for `diff`, in batches whose masks fit in memory.
//
// stack_difference.stet finds where one property differs, and contrast.stet stores what it finds.
part proofs/difference

import parallel
import ./accident
import ./alike { mix }
import ./cascade { Entry, value_in }
import ./contrast { Contrast }
import ./cover { Cover }
import ./grid
import ./labels { Layout }
import ./meaning { differ, is_allowed, is_steady }
import ./palette { are_palettes_of }
import ./row { Row }
import ./selector { State }
import ./sheet { Property, Sheet, Style, Value }
import ./stack_difference { Side, is_between, is_seen }
import ./survey { Survey, are_winners_of, gives_values, winners_give_values }

// state_count is the number of allowed states in which any property differs. Only those properties
// have a contrast.
pub data Comparison { left: Style, right: Style, state_count: Int, contrasts: List<Contrast> }

pub fn Comparison.difference_count(self) -> Int { @contrasts.sum(found => found.differences.size) }

// There's a difference, and each can be seen in its example, which is allowed. In each allowed
// state that it lists, both styles have the values that they have there.
pub spec fn is_true(contrast: Contrast, sheet: Sheet, left: Style, right: Style) -> Bool {
  opaque
  contrast.differences.size > 0 and every found in contrast.differences {
    is_allowed(sheet, found.example)
      and differ(sheet, left, right, contrast.property, found.example)
      and every state: State {
        not (is_allowed(sheet, state) and contrast.lists(found, state))
          or (is_steady(sheet, left, contrast.property, state, found.example)
            and is_steady(sheet, right, contrast.property, state, found.example))
      }
  }
}

// Each allowed state in which the styles differ in this property is listed.
pub spec fn misses_none(
  contrasts: [Contrast],
  sheet: Sheet,
  left: Style,
  right: Style,
  property: Int,
) -> Bool {
  opaque
  every state: State {
    not (is_allowed(sheet, state) and differ(sheet, left, right, property, state))
      or any contrast in contrasts { contrast.property == property and contrast.has(state) }
  }
}

pub spec fn Comparison.is_exact(self, sheet: Sheet) -> Bool {
  (every contrast in @contrasts { is_true(contrast, sheet, @left, @right) })
    and every property: Property { misses_none(@contrasts, sheet, @left, @right, property) }
}

// Compares each pair of these styles, and puts the pairs that are most alike first.
pub fn compare_all(survey: Survey, styles: [Style]) -> List<Comparison> {
  claim every pair in result { pair.is_exact(survey.sheet) }
  claim every right in 0..styles.size {
    every left in 0..right {
      any pair in result { pair.left == styles[left] and pair.right == styles[right] }
    }
  }

  compare_in_groups(survey, styles, group_size(survey.allowed.size))
}

type GroupSize = Size where it > 0

// Comparing two groups of n styles takes a mask for each of the n * n pairs, and a palette the size
// of eight masks for each of the 2 * n styles. This is the largest n for which those fit, which is
// 135 with sixteen conditions, and four with 24.
fn group_size(row_count: Size) -> GroupSize { (grid.max_working_masks(row_count) + 64).isqrt() - 8 }

// Compares the styles within each group, and then with each earlier group.
fn compare_in_groups(survey: Survey, styles: [Style], size: GroupSize) -> List<Comparison> {
  claim are_exact(survey.sheet, result) and has_pairs_up_to(result, styles, styles.size)

  layout = Layout.new(survey.allowed)
  var comparisons = List<Comparison>(), start = 0
  while start < styles.size {
    invariant 0 <= start <= styles.size
      and are_exact(survey.sheet, comparisons)
      and has_pairs_up_to(comparisons, styles, start)

    end = min(start + size, styles.size)
    group = styles[start..end]
    comparisons.append(compare_batch(survey, layout, group, none))
    var earlier = 0
    while earlier < start {
      invariant every right in start..end {
        every left in 0..right {
          if left < earlier or left >= start {
            is_compared(comparisons, styles[left], styles[right])
          }
        }
      }

      others = styles[earlier..min(earlier + size, start)]
      comparisons.append(compare_batch(survey, layout, others + group, others.size))
      earlier += others.size
    }

    start = end
  }

  // Pairs that are equally alike go in the order that their styles were given.
  var places = List.filled(survey.sheet.styles.size, 0)
  for at, style in styles { places[style] = at }
  comparisons.sort_by(
    pair => (pair.state_count, pair.difference_count(), places[pair.left], places[pair.right])
  )
  comparisons
}

// Compares each style before the split with each one after it, or every pair if there's no split.
fn compare_batch(
  survey: Survey,
  layout: Layout,
  styles: [Style],
  split: Size?,
) -> List<Comparison> {
  proved require layout.allowed == survey.allowed
  claim are_exact(survey.sheet, result)
  claim every right in 0..styles.size {
    every left in 0..right {
      if is_across(split, left, right) { is_compared(result, styles[left], styles[right]) }
    }
  }

  var pairs = pairs_of(styles.size, split)
  if pairs.is_empty() { return [] }
  for property in 0..survey.sheet.properties.size {
    invariant every right in 0..styles.size {
      every left in 0..right {
        if is_across(split, left, right) { has_pair(pairs, left, right) }
      }
    }

    compare_property(edit pairs, survey, layout, styles, property)
  }

  spec compared = pairs
  var comparisons = List<Comparison>()
  for done, pair in take pairs {
    invariant comparisons.size == done
      and every at in 0..done { is_result_of(styles, compared[at], comparisons[at]) }

    comparisons.push(Comparison {
      left: styles[pair.left],
      right: styles[pair.right],
      state_count: grid.count(pair.differing),
      contrasts: pair.contrasts,
    })
  }

  prove every at in 0..comparisons.size { comparisons[at].is_exact(survey.sheet) } by {
    every_property_is_compared(survey, styles, compared[at], comparisons[at])
  }

  comparisons
}

// A comparison in progress, of the styles at two positions in its batch. `differing` has no rows
// until it's needed, and is left alone once it has every allowed state.
data Pair {
  left: Size,
  right: Size,
  differing: List<Row> = [],
  differs_everywhere: Bool = false,
  contrasts: List<Contrast> = [],
}

fn is_across(split: Size?, left: Int, right: Int) -> Bool {
  at = split else return true
  left < at <= right
}

fn pairs_of(count: Size, split: Size?) -> List<Pair> {
  claim every pair in result { pair.left < pair.right < count and pair.contrasts.is_empty() }
  claim every right in 0..count {
    every left in 0..right {
      if is_across(split, left, right) { has_pair(result, left, right) }
    }
  }

  var pairs = List<Pair>()
  for left in 0..count {
    invariant every l in 0..left {
      every r in l + 1..count {
        if is_across(split, l, r) { has_pair(pairs, l, r) }
      }
    }

    for right in left + 1..count {
      if not is_across(split, left, right) { continue }
      pairs.push(Pair { left, right })
    }
  }

  pairs
}

fn side_of(survey: Survey, layout: Layout, style: Style, property: Property) -> Side {
  claim is_side_of(survey, layout, style, property, result)

  Side.new(layout, survey.winners(style, property).entries)
}

// Styles are of one kind, for a property, if their stacks are alike. `models` has the first of each
// kind, and `numbers` has each style's position in that list.
data Kinds { models: List<Style>, numbers: List<Size> }

fn kinds_of(survey: Survey, styles: [Style], property: Property) -> Kinds {
  claim result.are_of(survey, styles, property)

  stacks = styles.map(style => survey.ranked.stack(style, property))
  var kinds = Kinds { models: [], numbers: [] }
  for at, first in alike.firsts(stacks, stack_hash, cascade.are_alike) {
    invariant kinds.are_of(survey, styles[..at], property)

    kinds.numbers.push(if first == at { kinds.models.size } else { kinds.numbers[first] })
    if first == at { kinds.models.push(styles[at]) }
    proof alike_stacks_agree(survey, styles[at], styles[first], property)
  }

  kinds
}

fn stack_hash(stack: [Entry]) -> u64 {
  var hash = u64(0)
  for entry in stack {
    hash = mix(mix(hash, entry.selector.word()), u64(entry.value + 1))
  }

  hash
}

fn compare_property(
  edit pairs: [Pair],
  survey: Survey,
  layout: Layout,
  styles: [Style],
  property: Property,
) {
  proved require layout.allowed == survey.allowed,
    every pair in pairs { pair.is_exact(survey.sheet, styles, property) }
  claim every pair in old pairs { has_pair(pairs, pair.left, pair.right) }
  claim every pair in pairs { pair.is_exact(survey.sheet, styles, property + 1) }

  // Sides are costly, and there are no differences if every style has the same winners.
  stacks = styles.map(style => survey.winners(style, property).entries[..])
  if stacks.all(stack => stack == stacks[0]) {
    prove every pair in pairs { pair.is_exact(survey.sheet, styles, property + 1) } by {
      same_winners_agree(survey, styles, pair, property, stacks[0])
    }

    return
  }

  kinds = kinds_of(survey, styles, property)
  rankings = accident.rankings(survey, property, kinds.models)
  sides = parallel.map(kinds.models, style => side_of(survey, layout, style, property))
  unlike = gather_unlike(edit pairs, kinds)

  // Each thread has a Cover the size of two palettes, so their number is limited too.
  chunk_size = pairs.size.ceil_div(group_size(layout.allowed.size))
  spec gathered = pairs
  pairs[..unlike].parallel_chunks(chunk_size, (start, edit chunk) => {
    invariant are_compared_up_to(survey.sheet, styles, property, gathered, pairs, start)
      and every at in unlike..pairs.size { pairs[at] == gathered[at] }

    compare_chunk(edit chunk, survey, layout, styles, property, kinds, rankings, sides)
  })

  prove every at in unlike..pairs.size {
    pairs[at].is_exact(survey.sheet, styles, property + 1)
  } by {
    one_kind_agrees(survey, styles, property, kinds, pairs[at])
  }
}

// Moves to the front the pairs that have two kinds, and returns how many there are. Those with the
// same two end up together.
fn gather_unlike(edit pairs: [Pair], kinds: Kinds) -> Size {
  claim is_permutation(pairs, old pairs)
  claim result <= pairs.size and every pair in pairs[result..] { kinds.are_same_in(pair) }

  var count = 0
  for at in 0..pairs.size {
    if kinds.numbers[pairs[at].left] == kinds.numbers[pairs[at].right] { continue }
    pairs.swap(count, at)
    count += 1
  }

  pairs[..count].sort_by_int(
    pair => kinds.numbers[pair.left] * kinds.models.size + kinds.numbers[pair.right]
  )
  count
}

// Neighboring pairs with the same two kinds share the work of one contrast.
fn compare_chunk(
  edit pairs: [Pair],
  survey: Survey,
  layout: Layout,
  styles: [Style],
  property: Property,
  kinds: Kinds,
  rankings: [accident.Ranking],
  sides: [Side],
) {
  proved require layout.allowed == survey.allowed,
    kinds.are_of(survey, styles, property),
    are_sides_of(survey, layout, kinds.models, property, sides)
  claim are_compared_up_to(survey.sheet, styles, property, old pairs, pairs, pairs.size)

  var cover = Cover.new(layout), states = List.filled(layout.allowed.size, row.empty)
  var latest: (Size, Size)? = none, found = Contrast.new(property)
  for edit pair in pairs {
    invariant found.property == property
      and if latest is some((left, right)) {
        left < sides.size
          and right < sides.size
          and is_between(found, layout, sides[left].stack, sides[right].stack)
      }

    (left, right) = (kinds.numbers[pair.left], kinds.numbers[pair.right])
    if latest != (left, right) {
      accidents = accident.states(layout.allowed, rankings[left], rankings[right])
      states.fill(row.empty)
      found = stack_difference.between_sides(
        edit cover,
        layout,
        property,
        sides[left],
        sides[right],
        accidents,
        edit states,
      )
      latest = (left, right)
    }

    spec before = pair
    if found.differences.size > 0 { pair.add(found, states, layout.allowed) }
    proof kinds_give_values(survey, layout, styles, property, kinds, sides, pair.left)
    proof kinds_give_values(survey, layout, styles, property, kinds, sides, pair.right)
    proof one_more_property(survey, layout, styles, before, pair, found, sides[left], sides[right])
  }
}

fn Pair.add(edit self, found: Contrast, states: [Row], allowed: [Row]) {
  claim @left == old @left and @right == old @right and @contrasts == old @contrasts + [found]

  @contrasts.push(found)
  if @differs_everywhere { return }
  if @differing.is_empty() { @differing = states } else { grid.add_all(edit @differing, states) }
  @differs_everywhere = @differing == allowed
}
