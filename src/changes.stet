// Finds what changed between a sheet and its edited version, once their names are aligned.
part proofs/changes

import ./cascade { Entry, value_in }
import ./contest { Contest }
import ./contrast { Contrast }
import ./equivalence
import ./grid
import ./labels { Layout }
import ./meaning {
  are_related, both_allow, have_same_header, have_same_ranks, have_same_values, is_allowed,
  is_steady, is_unchanged, rank_changed, value_changed,
}
import ./rank_changes
import ./region { Region }
import ./row { Row }
import ./selector { State }
import ./sheet { Property, Sheet, Style }
import ./shorthands
import ./space { Space }
import ./stack_difference { is_seen, shows_only }
import ./survey { Survey, are_winners_of, gives_values, winners_give_values }

// The states in which a property now outranks a related one that outranked it before.
pub data Upset { higher: Property, lower: Property, states: Region }

// How an old style differs from its partner, in the states that both sheets allow. state_count is
// the number of those in which anything changed. Only properties that changed have a contrast.
pub data Match { partner: Style, state_count: Int, contrasts: List<Contrast>, upsets: List<Upset> }

pub fn Match.is_unchanged(self) -> Bool { @contrasts.is_empty() and @upsets.is_empty() }

// Lists the properties that are involved in any change, in order.
pub fn Match.properties(self) -> List<Property> {
  var found = @contrasts.map(contrast => contrast.property)
  for upset in @upsets { found.extend([upset.higher, upset.lower]) }
  found.sort()
  found.dedup()
  found
}

pub data Changes {
  // How many states both sheets allow.
  state_count: Int,

  // One for each old style, which is none if the style was removed.
  matches: List<Match?>,
  added: List<Style>,

  // The states that just one sheet allows.
  only_before: Region?,
  only_after: Region?,
}

pub fn Changes.is_empty(self) -> Bool {
  @matches.all(found => found is some(own) and own.is_unchanged())
    and @added.is_empty()
    and @allows_the_same()
}

pub fn Changes.allows_the_same(self) -> Bool { @only_before is none and @only_after is none }

// There's a change, and each can be seen in its example, which both sheets allow. In each such
// state that it lists, both versions have the values that they have there.
spec fn is_true(
  contrast: Contrast,
  before: Sheet,
  style: Style,
  after: Sheet,
  partner: Style,
) -> Bool {
  opaque
  property = contrast.property
  contrast.differences.size > 0 and every found in contrast.differences {
    both_allow(before, after, found.example)
      and value_changed(before, style, after, partner, property, found.example)
      and every state: State {
        not (both_allow(before, after, state) and contrast.lists(found, state))
          or (is_steady(before, style, property, state, found.example)
            and is_steady(after, partner, property, state, found.example))
      }
  }
}

// Each state that both sheets allow, and in which this property's value changed, is listed.
spec fn misses_no_value(
  contrasts: [Contrast],
  before: Sheet,
  style: Style,
  after: Sheet,
  partner: Style,
  property: Int,
) -> Bool {
  opaque
  every state: State {
    not (both_allow(before, after, state)
        and value_changed(before, style, after, partner, property, state))
      or any contrast in contrasts { contrast.property == property and contrast.has(state) }
  }
}

// It can be seen in its example. Of the states that both sheets allow, it lists just its own.
spec fn Upset.is_true(self, before: Sheet, style: Style, after: Sheet, partner: Style) -> Bool {
  opaque
  both_allow(before, after, @states.example)
    and rank_changed(before, style, after, partner, @higher, @lower, @states.example)
    and every state: State {
      not both_allow(before, after, state)
        or @states.lists(state)
          == rank_changed(before, style, after, partner, @higher, @lower, state)
    }
}

// If these two changed places in any state that both sheets allow, there's an upset for that.
spec fn misses_no_rank(
  upsets: [Upset],
  before: Sheet,
  style: Style,
  after: Sheet,
  partner: Style,
  higher: Int,
  lower: Int,
) -> Bool {
  (any upset in upsets { upset.higher == higher and upset.lower == lower }) or every state: State {
    not (both_allow(before, after, state)
      and rank_changed(before, style, after, partner, higher, lower, state))
  }
}

pub spec fn Match.is_exact(self, before: Sheet, style: Style, after: Sheet) -> Bool {
  (every contrast in @contrasts { is_true(contrast, before, style, after, @partner) })
    and (every upset in @upsets { upset.is_true(before, style, after, @partner) })
    and (every property: Property {
      misses_no_value(@contrasts, before, style, after, @partner, property)
    })
    and every higher: Property {
      every lower: Property {
        misses_no_rank(@upsets, before, style, after, @partner, higher, lower)
      }
    }
}

// It lists just the states that the one sheet allows and the other doesn't, and perhaps some that
// neither does. Its example is of the first kind. It's none just if there are no such states.
pub spec fn is_only_in(found: Region?, own: Sheet, other: Sheet) -> Bool {
  some(states) = found
    else return every state: State { not is_allowed(own, state) or is_allowed(other, state) }

  is_allowed(own, states.example) and not is_allowed(other, states.example) and every state: State {
    not (is_allowed(own, state) or is_allowed(other, state))
      or states.lists(state) == not is_allowed(other, state)
  }
}

// Each old style has a partner and is unchanged, none was added, and the same states are allowed.
pub spec fn is_same(before: Sheet, after: Sheet, partners: [Style?]) -> Bool {
  (every style, found in partners {
    found is some(partner) and is_unchanged(before, style, after, partner)
  })
    and (every style in 0..after.styles.size { partners.has(style) })
    and every state: State { is_allowed(before, state) == is_allowed(after, state) }
}

// A sheet has no change from itself, or from a list that meets the claims of `shorten`.
pub proof fn copies_are_the_same(sheet: Sheet, other: Sheet, partners: [Style?]) {
  require other == sheet
    or (have_same_header(sheet, other)
      and have_same_values(sheet, other)
      and have_same_ranks(sheet, other))
  require partners.size == sheet.styles.size, every style, partner in partners { partner == style }
  claim is_same(sheet, other, partners)
}

// `partners` has the new style, if any, that each old style is compared with.
pub fn find(before: Survey, after: Survey, partners: [Style?]) -> Changes {
  require before.sheet.conditions == after.sheet.conditions,
    before.sheet.properties == after.sheet.properties,
    before.sheet.values == after.sheet.values
  claim result.matches.size == partners.size and every style, found in result.matches {
    found?.partner == partners[style]
      and if found is some(own) { own.is_exact(before.sheet, style, after.sheet) }
  }

  claim every style: Style {
    result.added.has(style) == (style < after.sheet.styles.size and not partners.has(style))
  }

  claim is_only_in(result.only_before, before.sheet, after.sheet)
    and is_only_in(result.only_after, after.sheet, before.sheet)
  claim result.is_empty() == is_same(before.sheet, after.sheet, partners)

  both = Sheet {
    conditions: before.sheet.conditions,
    constraints: before.sheet.constraints + after.sheet.constraints,
  }

  allowed = grid.rows_of(both.allowed())
  versions = Versions {
    before,
    after,
    layout: Layout.new(allowed),
    space: Space.new(both),
    related: shorthands.related_pairs(before.sheet.properties),
  }

  Changes {
    state_count: grid.count(allowed),
    matches: versions.compare_all(partners),
    added: after.sheet.all_styles().filter(style => not partners.has(style)),
    only_before: only_in(before, after),
    only_after: only_in(after, before),
  }
}

// Its selectors may also match states that neither sheet allows.
fn only_in(own: Survey, other: Survey) -> Region? {
  require own.allowed.size == other.allowed.size
  claim is_only_in(result, own.sheet, other.sheet)

  either = List.filled_by(own.allowed.size, at => row.union(own.allowed[at], other.allowed[at]))
  states = List.filled_by(own.allowed.size, at => row.without(own.allowed[at], other.allowed[at]))
  prove every state: State {
    grid.has(either, state) == (is_allowed(own.sheet, state) or is_allowed(other.sheet, state))
      and grid.has(states, state)
        == (is_allowed(own.sheet, state) and not is_allowed(other.sheet, state))
  }

  region.describe(Layout.new(either), states)
}

// The layout and the space each have the states that both sheets allow.
data Versions {
  before: read Survey,
  after: read Survey,
  layout: Layout,
  space: Space,
  related: List<(Property, Property)>,
}

fn Versions.compare_all(self, partners: [Style?]) -> List<Match?> {
  proved require @is_valid()
  claim result.size == partners.size
    and every style, found in result { @is_match(style, partners[style], found) }

  var matches = List<Match?>.filled(partners.size, none)
  if partners.is_empty() { return matches }
  chunk_size = partners.size.ceil_div(max_threads(@layout.allowed.size))
  matches.parallel_chunks(chunk_size, (start, edit chunk) => {
    for at, edit found in chunk { found = @compare(start + at, partners[start + at]) }
  })

  matches
}

// A thread's Cover, two palettes and masks are the size of about 40 masks. This is how many of
// those fit, which is 512 with sixteen conditions, and two with 24.
fn max_threads(row_count: Size) -> Int { grid.max_working_masks(row_count) / 40 }

fn Versions.compare(self, style: Style, new_style: Style?) -> Match? {
  proved require @is_valid()
  claim @is_match(style, new_style, result)

  partner = try new_style
  var changed = List.filled(@layout.allowed.size, row.empty)
  contrasts = @contrasts(style, partner, edit changed)
  upsets = @upsets(style, partner, edit changed)
  found = Match { partner, state_count: grid.count(changed), contrasts, upsets }
  proof nothing_listed_is_no_change(found, @before.sheet, style, @after.sheet)
  found
}

// Lists the changes of value, and adds their states to `changed`.
fn Versions.contrasts(self, style: Style, partner: Style, edit changed: [Row]) -> List<Contrast> {
  proved require @is_valid()
  claim every contrast in result {
    is_true(contrast, @before.sheet, style, @after.sheet, partner)
  }

  claim every property: Property {
    misses_no_value(result, @before.sheet, style, @after.sheet, partner, property)
  } by {
    if property >= @before.sheet.properties.size {
      undeclared_is_unchanged(self, style, partner, property, result)
    }
  }

  var contrasts = List<Contrast>()
  for property in 0..@before.sheet.properties.size {
    invariant @has_values_up_to(style, partner, contrasts, property)

    was = @before.winners(style, property).entries[..]
    now = @after.winners(partner, property).entries[..]
    proof winners_show_changes(self, style, partner, property, was, now)

    // Most properties haven't changed, and this finds that out without the memory for palettes.
    if was == now or equivalence.give_same_values(@space, was, now) { continue }
    found = stack_difference.between(@layout, property, was, now, edit changed)
    proof one_more_contrast(self, style, partner, was, now, contrasts, found)
    contrasts.push(found)
  }

  contrasts
}

// Lists the changes of rank, and adds their states to `changed`.
fn Versions.upsets(self, style: Style, partner: Style, edit changed: [Row]) -> List<Upset> {
  proved require @is_valid()
  claim every upset in result { upset.is_true(@before.sheet, style, @after.sheet, partner) }
  claim every higher: Property {
    every lower: Property {
      misses_no_rank(result, @before.sheet, style, @after.sheet, partner, higher, lower)
    }
  }

  var upsets = List<Upset>()
  for done, (higher, lower) in @related {
    invariant every upset in upsets { upset.is_true(@before.sheet, style, @after.sheet, partner) }
    invariant every pair in @related[..done] {
      misses_no_rank(upsets, @before.sheet, style, @after.sheet, partner, pair.0, pair.1)
    }

    was = contest_in(@before, style, higher, lower)
    now = contest_in(@after, partner, higher, lower)
    states = rank_changes.overtaken(@layout.allowed, was, now)
    prove every state: State {
      if both_allow(@before.sheet, @after.sheet, state) {
        grid.has(states, state)
          == rank_changed(@before.sheet, style, @after.sheet, partner, higher, lower, state)
      }
    } by {
      contest.leader_ranks_higher(@before, style, higher, lower, was, state)
      contest.leader_ranks_higher(@after, partner, higher, lower, now, state)
    }

    some(found) = region.describe(@layout, states) else continue
    grid.add_all(edit changed, states)
    upsets.push(Upset { higher, lower, states: found })
  }

  upsets
}

fn contest_in(survey: Survey, style: Style, challenger: Property, defender: Property) -> Contest {
  Contest {
    challenger: survey.winners(style, challenger).entries,
    defender: survey.winners(style, defender).entries,
  }
}
