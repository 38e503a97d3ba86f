// Finds the properties whose ranks `shorten` has to keep, as a browser may not take them alone.
//
// Two properties are rivals if they're related, as `padding` and `padding-left` are, or if they're
// parts of one shorthand. `compare` asks only about the first kind, which shorthands.stet lists.
//
// A family is a shorthand that's no part of another, its head, with all of its parts. Any two parts
// in it are rivals, and the head is the rival of each part that it's related to.
part proofs/rivals

import ./cascade { Cascade }
import ./meaning { are_rivals, extends, is_part }
import ./sheet { Declaration, Property, Rule, Style }
import ./shorthands { Shorthand }
import ./transcript

// Each list has an item for each property. One that's no part of another is its own head.
pub type Rivals { heads: List<Shorthand>, has_rival: List<Bool> }

pub spec fn Rivals.pairs(self, a: Int, b: Int) -> Bool {
  a != b
    and @heads.get(a) is some(own)
    and @heads.get(b) is some(other)
    and own.property == other.property
    and (a != own.property or other.is_related)
    and (b != own.property or own.is_related)
}

pub spec fn Rivals.has_property(self, property: Int) -> Bool { @has_rival.get(property) == true }

pub spec fn Rivals.has_all_of(self, names: [Text]) -> Bool {
  @heads.size == names.size and every a in 0..names.size {
    every b in 0..names.size {
      if are_rivals(names, a, b) { @pairs(a, b) and @has_property(a) }
    }
  }
}

pub fn Rivals.new(names: [Text]) -> Rivals {
  require transcript.are_distinct(names)
  claim result.has_all_of(names)

  known = Set.of(names)
  prove known.keys() == names
  heads = List.filled_by(names.size, property => head_of(property, known))

  // Once a head is related to a part, each member of its family has a rival.
  var has_related_part = List.filled(names.size, false)
  for done, head in heads {
    invariant has_related_part.size == names.size and every at in 0..done {
      not heads[at].is_related or has_related_part.get(heads[at].property) == true
    }

    if head.is_related { has_related_part[head.property] = true }
  }

  made = Rivals { has_rival: heads.map(head => has_related_part[head.property]), heads }
  prove every a in 0..names.size {
    every b in 0..names.size {
      if are_rivals(names, a, b) { made.pairs(a, b) and made.has_property(a) }
    }
  } by {
    rivals_share_a_head(names, a, b, made.heads[a], made.heads[b])
  }

  made
}

fn head_of(property: Property, known: Set<Text>) -> Shorthand {
  claim is_head(known.keys(), property, result)

  shorthands.of(known.key_at(property), known).min_by(one => known.key_at(one.property).size)
    else Shorthand { property, is_related: false }
}

pub fn Rivals.is_empty(self) -> Bool { not @has_rival.has(true) }

pub fn Rivals.head(self, property: Property) -> Property { @heads[property].property }

pub fn Rivals.are_rivals(self, a: Property, b: Property) -> Bool {
  claim result == @pairs(a, b)

  head = @head(a)
  a != b
    and @head(b) == head
    and (a != head or @heads[b].is_related)
    and (b != head or @heads[a].is_related)
}

// The members of each family that each style sets, by style and head.
pub type Families = Map<(Style, Property), List<Property>>

// Leaves out a family of which a style sets just one member.
pub fn Rivals.families(self, ranked: Cascade) -> Families {
  claim @are_families(ranked, result)

  var found: Families = Map()
  for at in 0..ranked.stacks.size {
    invariant every done in 0..at { @is_listed(found, ranked.stacks.key_at(done)) }

    (style, property) = ranked.stacks.key_at(at)
    if @has_rival[property] {
      found.get_or_insert((style, @head(property)), []).push(property)
    }
  }

  found.retain((_, members) => members.size > 1)
  found
}

// Says whether the declaration's property has a rival.
pub fn Rivals.has(self, declaration: Declaration) -> Bool { @has_rival[declaration.property] }

pub fn Rivals.any_in(self, rule: Rule) -> Bool { rule.declarations.any(one => @has(one)) }

// Lists the properties with a rival that these declarations set, in order.
pub fn Rivals.among(self, declarations: [Declaration]) -> List<Property> {
  declarations.filter(one => @has(one)).map(one => one.property)
}

// Says whether moving a rule that sets a rival past this other would put some style's out of order.
pub fn Rivals.is_in_way(self, other: Rule, rule: Rule) -> Bool {
  @any_in(other) and rule.shares_style(other)
}
