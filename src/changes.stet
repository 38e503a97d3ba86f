// Finds what changed between a sheet and its edited version, once their names are aligned.
import ./contest { Contest }
import ./difference { Contrast }
import ./equivalence
import ./grid
import ./labels { Layout }
import ./region { Region }
import ./related
import ./row { Row }
import ./sheet { Property, Sheet, Style }
import ./space { Space }
import ./survey { Survey }

// The states in which a property now outranks a related one that outranked it before.
pub data Upset { higher: Property, lower: Property, states: Region }

// How an old style differs from its partner, in the states that both sheets allow. state_count is
// the number of those in which anything changed. Only properties that changed have a contrast.
pub data Match { partner: Style, state_count: Int, contrasts: List<Contrast>, upsets: List<Upset> }

pub fn Match.is_unchanged(self) -> Bool { @contrasts.is_empty() and @upsets.is_empty() }

// Lists the properties that are involved in any change, in order.
pub fn Match.properties(self) -> List<Property> {
  var found = @contrasts.map(contrast => contrast.property)
  for upset in @upsets { found.extend([upset.higher, upset.lower]) }
  found.sort()
  found.dedup()
  found
}

pub data Changes {
  // How many states both sheets allow.
  state_count: Int,

  // One for each old style, which is none if the style was removed.
  matches: List<Match?>,
  added: List<Style>,

  // The states that just one sheet allows.
  only_before: Region?,
  only_after: Region?,
}

pub fn Changes.is_empty(self) -> Bool {
  @matches.all(found => found is some(own) and own.is_unchanged())
    and @added.is_empty()
    and @allows_the_same()
}

pub fn Changes.allows_the_same(self) -> Bool { @only_before is none and @only_after is none }

// `partners` has the new style, if any, that each old style is compared with.
pub fn find(before: Survey, after: Survey, partners: [Style?]) -> Changes {
  both = Sheet {
    conditions: before.sheet.conditions,
    constraints: before.sheet.constraints + after.sheet.constraints,
  }

  allowed = grid.rows_of(both.allowed())
  versions = Versions {
    before,
    after,
    layout: Layout.new(allowed),
    space: Space.new(both),
    rivals: related.pairs(before.sheet.properties),
  }

  Changes {
    state_count: grid.count(allowed),
    matches: versions.compare_all(partners),
    added: after.sheet.all_styles().filter(style => not partners.has(style)),
    only_before: only_in(before.allowed, after.allowed),
    only_after: only_in(after.allowed, before.allowed),
  }
}

// Its selectors may also match states that neither sheet allows.
fn only_in(own: [Row], other: [Row]) -> Region? {
  either = List.filled_by(own.size, at => row.union(own[at], other[at]))
  region.describe(
    Layout.new(either),
    List.filled_by(own.size, at => row.without(own[at], other[at])),
  )
}

// The layout and the space each have the states that both sheets allow.
data Versions {
  before: read Survey,
  after: read Survey,
  layout: Layout,
  space: Space,
  rivals: List<(Property, Property)>,
}

fn Versions.compare_all(self, partners: [Style?]) -> List<Match?> {
  var matches = List<Match?>.filled(partners.size, none)
  if partners.is_empty() { return matches }
  chunk_size = partners.size.ceil_div(max_threads(@layout.allowed.size))
  matches.parallel_chunks(chunk_size, (start, edit chunk) => {
    for at, edit found in chunk {
      if partners[start + at] is some(partner) { found = @compare(start + at, partner) }
    }
  })

  matches
}

// A thread's Cover, two palettes and masks are the size of about 40 masks. This is how many of
// those fit in 160 MB, which is 512 with sixteen conditions, and two with 24.
fn max_threads(row_count: Size) -> Int { (160 << 20) / (40 * 64 * row_count) }

fn Versions.compare(self, style: Style, partner: Style) -> Match {
  var changed = List.filled(@layout.allowed.size, row.empty)
  contrasts = @contrasts(style, partner, edit changed)
  upsets = @upsets(style, partner, edit changed)
  Match { partner, state_count: grid.count(changed), contrasts, upsets }
}

// Lists the changes of value, and adds their states to `changed`.
fn Versions.contrasts(self, style: Style, partner: Style, edit changed: [Row]) -> List<Contrast> {
  var contrasts = List<Contrast>()
  for property in 0..@before.sheet.properties.size {
    was = @before.winners(style, property).entries[..]
    now = @after.winners(partner, property).entries[..]

    // Most properties haven't changed, and this finds that out without the memory for palettes.
    if was == now or equivalence.give_same_values(@space, was, now) { continue }
    contrasts.push(difference.between(@layout, property, was, now, edit changed))
  }

  contrasts
}

// Lists the changes of rank, and adds their states to `changed`.
fn Versions.upsets(self, style: Style, partner: Style, edit changed: [Row]) -> List<Upset> {
  var upsets = List<Upset>()
  for (higher, lower) in @rivals {
    states = contest.overtaken(
      @layout.allowed,
      contest_in(@before, style, higher, lower),
      contest_in(@after, partner, higher, lower),
    )

    some(found) = region.describe(@layout, states) else continue
    grid.add_all(edit changed, states)
    upsets.push(Upset { higher, lower, states: found })
  }

  upsets
}

fn contest_in(survey: Survey, style: Style, own: Property, rival: Property) -> Contest {
  Contest { own: survey.winners(style, own).entries, rival: survey.winners(style, rival).entries }
}
