part of changes

spec fn Versions.is_valid(self) -> Bool {
  names = @before.sheet.properties
  names == @after.sheet.properties
    and grid.is_size(@layout.allowed.size)
    and (every state: State {
      grid.has(@layout.allowed, state) == both_allow(@before.sheet, @after.sheet, state)
    })
    and (every state: State {
      @space.has(state) == both_allow(@before.sheet, @after.sheet, state)
    })
    and (every pair in @related { are_related(names, pair.0, pair.1) })
    and every a: Property {
      every b: Property { not are_related(names, a, b) or @related.has((a, b)) }
    }
}

spec fn Versions.is_match(self, style: Style, partner: Style?, found: Match?) -> Bool {
  some(own) = found else return partner is none
  partner == own.partner
    and own.is_exact(@before.sheet, style, @after.sheet)
    and own.is_unchanged() == is_unchanged(@before.sheet, style, @after.sheet, own.partner)
}

// The contrasts are exact in the first `count` properties.
spec fn Versions.has_values_up_to(
  self,
  style: Style,
  partner: Style,
  contrasts: [Contrast],
  count: Int,
) -> Bool {
  (every contrast in contrasts {
    is_true(contrast, @before.sheet, style, @after.sheet, partner)
  })
    and every property in 0..count {
      misses_no_value(contrasts, @before.sheet, style, @after.sheet, partner, property)
    }
}

// The stacks give the two versions' values, and so they differ just where the value changed.
spec fn Versions.are_stacks(
  self,
  style: Style,
  partner: Style,
  property: Property,
  was: [Entry],
  now: [Entry],
) -> Bool {
  gives_values(@before.sheet, style, property, was)
    and gives_values(@after.sheet, partner, property, now)
    and every state: State {
      is_seen(@layout, was, now, state)
        == (both_allow(@before.sheet, @after.sheet, state)
          and value_changed(@before.sheet, style, @after.sheet, partner, property, state))
    }
}

proof fn winners_show_changes(
  versions: Versions,
  style: Style,
  partner: Style,
  property: Property,
  was: [Entry],
  now: [Entry],
) {
  spec before = versions.before
  spec after = versions.after

  require versions.is_valid()
  require are_winners_of(before.space, before.ranked.stack_at(style, property), was),
    are_winners_of(after.space, after.ranked.stack_at(partner, property), now)

  claim versions.are_stacks(style, partner, property, was, now)

  winners_give_values(before, style, property, was)
  winners_give_values(after, partner, property, now)
  prove every state: State {
    if both_allow(before.sheet, after.sheet, state) {
      value_changed(before.sheet, style, after.sheet, partner, property, state)
        == (value_in(was, state) != value_in(now, state))
    }
  } by {
    if value_in(was, state) is some(value) {
      prove meaning.has_value(before.sheet, style, property, state, value)
    }

    if value_in(now, state) is some(value) {
      prove meaning.has_value(after.sheet, partner, property, state, value)
    }
  }
}

proof fn one_more_contrast(
  versions: Versions,
  style: Style,
  partner: Style,
  was: [Entry],
  now: [Entry],
  contrasts: [Contrast],
  found: Contrast,
) {
  spec before = versions.before.sheet
  spec after = versions.after.sheet

  require versions.is_valid(),
    versions.are_stacks(style, partner, found.property, was, now),
    versions.has_values_up_to(style, partner, contrasts, found.property)
  require not equivalence.stacks_agree(versions.space, was, now),
    shows_only(found, versions.layout, was, now)
  require every state: State {
    not is_seen(versions.layout, was, now, state) or found.has(state)
  }

  claim versions.has_values_up_to(style, partner, contrasts + [found], found.property + 1)

  prove found.differences.size > 0
  prove is_true(found, before, style, after, partner)
  prove misses_no_value(contrasts + [found], before, style, after, partner, found.property)
}

proof fn undeclared_is_unchanged(
  versions: Versions,
  style: Style,
  partner: Style,
  property: Property,
  contrasts: [Contrast],
) {
  spec before = versions.before
  spec after = versions.after

  require property >= before.sheet.properties.size, property >= after.sheet.properties.size

  claim misses_no_value(contrasts, before.sheet, style, after.sheet, partner, property)

  prove every state: State {
    not value_changed(before.sheet, style, after.sheet, partner, property, state)
  } by {
    cascade.first_match_wins(
      before.sheet,
      style,
      property,
      before.ranked.stack_at(style, property),
      state,
    )
    cascade.first_match_wins(
      after.sheet,
      partner,
      property,
      after.ranked.stack_at(partner, property),
      state,
    )
  }
}

proof fn nothing_listed_is_no_change(found: Match, before: Sheet, style: Style, after: Sheet) {
  require found.is_exact(before, style, after)
  claim found.is_unchanged() == is_unchanged(before, style, after, found.partner)
}
