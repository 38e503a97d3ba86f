// Reads from the names of a sheet's properties which are parts of which, as `padding-left` is of
// `padding`. No other code looks inside a property's name.
import ./meaning { are_related, extends, is_part }
import ./sheet { Property }
import ./transcript

// A property that another is a part of. The two are related, unless the part's name stops at the
// dash, as `p-` does.
pub data Shorthand { property: Property, is_related: Bool }

pub spec fn Shorthand.is_of(self, names: [Text], name: Str) -> Bool {
  @property < names.size
    and is_part(name, names[@property])
    and @is_related == extends(name, names[@property])
}

// Lists the shorthands that the name is a part of. Those of `border-top-color` are `border` and
// `border-top`, if they're among the known names.
pub fn of(name: Str, known: Set<Text>) -> List<Shorthand> {
  claim every shorthand in result { shorthand.is_of(known.keys(), name) }
  claim every at, other in known.keys() {
    not is_part(name, other) or any shorthand in result { shorthand.property == at }
  }

  var found = List<Shorthand>()
  for end in 0..name.size {
    if name[end] != '-' { continue }
    property = known.position(name[..end]) else continue
    found.push(Shorthand { property, is_related: end + 1 < name.size })
  }

  found
}

// Lists each two related properties both ways round, in order.
pub fn related_pairs(names: [Text]) -> List<(Property, Property)> {
  require transcript.are_distinct(names)
  claim every pair in result { are_related(names, pair.0, pair.1) }
  claim every a: Property {
    every b: Property {
      if are_related(names, a, b) { result.has((a, b)) }
    }
  }

  known = Set.of(names)
  prove known.keys() == names
  var found = List<(Property, Property)>()
  for property, name in names {
    invariant every a in 0..property {
      every b in 0..names.size {
        if extends(names[a], names[b]) { found.has((a, b)) and found.has((b, a)) }
      }
    }

    related = of(name, known).filter(shorthand => shorthand.is_related)
    found.append(related.map(shorthand => (property, shorthand.property)))
    found.append(related.map(shorthand => (shorthand.property, property)))
  }

  found.sort()
  found
}
