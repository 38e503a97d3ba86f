// Finds what changed between a sheet and its edited version, once their names are aligned.
import ./difference { Contrast }
import ./equivalence
import ./grid
import ./labels { Layout }
import ./region { Region }
import ./row { Row }
import ./sheet { Sheet, Style }
import ./space { Space }
import ./survey { Survey }

// How an old style differs from its partner, in the states that both sheets allow. state_count is
// the number of those in which anything changed. Only properties that changed have a contrast.
pub data Match { partner: Style, state_count: Int, contrasts: List<Contrast> }

pub fn Match.is_unchanged(self) -> Bool { @contrasts.is_empty() }

pub data Changes {
  // How many states both sheets allow.
  state_count: Int,

  // One for each old style, which is none if the style was removed.
  matches: List<Match?>,
  added: List<Style>,

  // The states that just one sheet allows.
  only_before: Region?,
  only_after: Region?,
}

pub fn Changes.is_empty(self) -> Bool {
  @matches.all(found => found is some(own) and own.is_unchanged())
    and @added.is_empty()
    and @allows_the_same()
}

pub fn Changes.allows_the_same(self) -> Bool { @only_before is none and @only_after is none }

// `partners` has the new style, if any, that each old style is compared with.
pub fn find(before: Survey, after: Survey, partners: [Style?]) -> Changes {
  both = Sheet {
    conditions: before.sheet.conditions,
    constraints: before.sheet.constraints + after.sheet.constraints,
  }

  allowed = grid.rows_of(both.allowed())
  versions = Versions { before, after, layout: Layout.new(allowed), space: Space.new(both) }
  Changes {
    state_count: grid.count(allowed),
    matches: List.filled_by(partners.size, style => versions.compare(style, try partners[style])),
    added: after.sheet.all_styles().filter(style => not partners.has(style)),
    only_before: only_in(before.allowed, after.allowed),
    only_after: only_in(after.allowed, before.allowed),
  }
}

// Its selectors may also match states that neither sheet allows.
fn only_in(own: [Row], other: [Row]) -> Region? {
  either = List.filled_by(own.size, at => row.union(own[at], other[at]))
  region.describe(
    Layout.new(either),
    List.filled_by(own.size, at => row.without(own[at], other[at])),
  )
}

// The layout and the space each have the states that both sheets allow.
data Versions { before: read Survey, after: read Survey, layout: Layout, space: Space }

fn Versions.compare(self, style: Style, partner: Style) -> Match {
  var changed = List.filled(@layout.allowed.size, row.empty), contrasts = List<Contrast>()
  for property in 0..@before.sheet.properties.size {
    was = @before.winners(style, property).entries[..]
    now = @after.winners(partner, property).entries[..]

    // Most properties haven't changed, and this finds that out without the memory for palettes.
    if was == now or equivalence.give_same_values(@space, was, now) { continue }
    contrasts.push(difference.between(@layout, property, was, now, edit changed))
  }

  Match { partner, state_count: grid.count(changed), contrasts }
}
