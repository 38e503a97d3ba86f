// Finds the properties that a browser may not take alone, such as `padding` and `padding-left`.
// Which of two such declarations ranks higher matters, though each has the same value as before.
// So it does for two parts of one shorthand. Both kinds of pair are called rivals.
part proofs/related

import ./cascade { Cascade }
import ./meaning { are_related, are_rivals, extends, is_part }
import ./sheet { Declaration, Property, Rule, Style }
import ./transcript

// The properties that have a rival.
pub type Related { flags: List<Bool> }

pub spec fn Related.has_property(self, property: Int) -> Bool { @flags.get(property) == true }

pub spec fn Related.has_all_of(self, names: [Text]) -> Bool {
  every a in 0..names.size {
    every b in 0..names.size {
      if are_rivals(names, a, b) { @has_property(a) }
    }
  }
}

pub fn Related.new(names: [Text]) -> Related {
  claim result.has_all_of(names)

  var known = Set<Str>(), stems = Set<Str>()
  for done, name in names {
    invariant every at in 0..done {
      known.has(names[at])
        and every other in names { not extends(names[at], other) or stems.has(other) }
    }

    known.add(name)
    stems.extend(stems_of(name))
  }

  // `p-` is a part of `p` without being related to it, so it has a rival only if `p` has one.
  Related {
    flags: names.map(name => {
      stems.has(name) or shorthands_of(name).any(stem => known.has(stem) and stems.has(stem))
    }),
  }
}

// A family is a shorthand that's no part of another, its head, with all of its parts. Any two of
// those are rivals, apart from the head and the part whose name just adds a `-` to its own.
pub type Families { pub readonly heads: List<Property>, is_bare: List<Bool> }

pub spec fn Families.pairs(self, a: Int, b: Int) -> Bool {
  a != b
    and @heads.get(a) is some(head)
    and @heads.get(b) == head
    and not (a == head and @is_bare.get(b) == true)
    and not (b == head and @is_bare.get(a) == true)
}

pub spec fn Families.has_all_of(self, names: [Text]) -> Bool {
  @heads.size == names.size and @is_bare.size == names.size and every a in 0..names.size {
    every b in 0..names.size {
      if are_rivals(names, a, b) { @pairs(a, b) }
    }
  }
}

pub fn Families.new(names: [Text]) -> Families {
  require transcript.are_distinct(names)
  claim result.has_all_of(names)

  known = Set.of(names)
  prove known.keys() == names
  heads = List.filled_by(names.size, property => head_of(property, known))
  made = Families {
    is_bare: List.filled_by(names.size, at => names[at].size == names[heads[at]].size + 1),
    heads,
  }

  prove every a in 0..names.size {
    every b in 0..names.size {
      if are_rivals(names, a, b) { made.pairs(a, b) }
    }
  } by {
    rivals_share_a_head(names, a, b, made.heads[a], made.heads[b])
  }

  made
}

fn head_of(property: Property, known: Set<Text>) -> Property {
  claim is_head(known.keys(), property, result)

  shorthands_of(known.key_at(property))
      .filter_map(shorthand => Size(try known.position(shorthand)))
      .min_by(shorthand => known.key_at(shorthand).size)
    else property
}

pub fn Families.is_empty(self) -> Bool {
  every property, head in @heads { head == property }
}

pub fn Families.are_rivals(self, a: Property, b: Property) -> Bool {
  claim result == @pairs(a, b)

  head = @heads[a]
  a != b
    and @heads[b] == head
    and not (a == head and @is_bare[b])
    and not (b == head and @is_bare[a])
}

// Lists the properties that each style sets, under their heads, where it sets two or more.
pub fn Families.members(self, ranked: Cascade) -> Map<(Style, Property), List<Property>> {
  claim @are_members(ranked, result)

  var has_parts = List.filled(@heads.size, false)
  for done, head in @heads {
    invariant has_parts.size == @heads.size and every property in 0..done {
      @heads[property] == property or has_parts.get(@heads[property]) == true
    }

    if head != done { has_parts[head] = true }
  }

  var found = Map<(Style, Property), List<Property>>()
  for at in 0..ranked.stacks.size {
    invariant every done in 0..at { @is_listed(has_parts, found, ranked.stacks.key_at(done)) }

    (style, property) = ranked.stacks.key_at(at)
    head = @heads[property]
    if has_parts[head] { found.get_or_insert((style, head), []).push(property) }
  }

  found.retain((_, members) => members.size > 1)
  found
}

// Lists each two related properties both ways round, in order.
pub fn pairs(names: [Text]) -> List<(Property, Property)> {
  require transcript.are_distinct(names)
  claim every pair in result { are_related(names, pair.0, pair.1) }
  claim every a: Property {
    every b: Property {
      if are_related(names, a, b) { result.has((a, b)) }
    }
  }

  known = Set.of(names)
  prove known.keys() == names
  var found = List<(Property, Property)>()
  for property, name in names {
    invariant every a in 0..property {
      every b in 0..names.size {
        if extends(names[a], names[b]) { found.has((a, b)) and found.has((b, a)) }
      }
    }

    stems = known_stems(name, known)
    found.append(stems.map(stem => (property, stem)))
    found.append(stems.map(stem => (stem, property)))
  }

  found.sort()
  found
}

// Returns the positions of the name's stems that are in the set.
fn known_stems(name: Str, known: Set<Text>) -> List<Size> {
  claim every at in result { at < known.size and extends(name, known.keys()[at]) }
  claim every at, stem in known.keys() { not extends(name, stem) or result.has(at) }

  stems_of(name).filter_map(stem => Size(try known.position(stem)))
}

// The stems of `border-top-color` are `border` and `border-top`.
fn stems_of(name: Str) -> List<Str> {
  claim every stem: Text {
    if extends(name, stem) { result.has(stem) }
  }

  claim every stem in result { extends(name, stem) }

  var stems = List<Str>()
  for end in 0..name.size - 1 {
    if name[end] == '-' { stems.push(name[..end]) }
  }

  stems
}

// Lists the names that this one would be a part of.
fn shorthands_of(name: Str) -> List<Str> {
  claim every stem: Text { not is_part(name, stem) or result.has(stem) }
  claim every stem in result { is_part(name, stem) }

  var found = stems_of(name)
  if name.strip_suffix("-") is some(stem) { found.push(stem) }
  found
}

pub fn Related.is_empty(self) -> Bool { not @flags.has(true) }

pub fn Related.has(self, declaration: Declaration) -> Bool { @flags[declaration.property] }

pub fn Related.is_in(self, rule: Rule) -> Bool { rule.declarations.any(one => @has(one)) }

// Lists the related properties that these declarations set, in order.
pub fn Related.among(self, declarations: [Declaration]) -> List<Property> {
  declarations.filter(one => @has(one)).map(one => one.property)
}

// Says whether moving a rule that has related declarations past this other would put some style's
// out of order.
pub fn Related.is_in_way(self, other: Rule, rule: Rule) -> Bool {
  @is_in(other) and rule.shares_style(other)
}
