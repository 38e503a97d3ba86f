part of rivals

// The head is the property's shortest shorthand, or is the property itself if it has none.
spec fn is_head(names: [Text], property: Int, head: Shorthand) -> Bool {
  0 <= property < names.size
    and (head.property == property or head.is_of(names, names[property]))
    and every other in names {
      not is_part(names[property], other) or names[head.property].size <= other.size
    }
}

proof fn rivals_share_a_head(names: [Text], a: Int, b: Int, head: Shorthand, other: Shorthand) {
  require transcript.has_no_repeat(names), are_rivals(names, a, b)
  require is_head(names, a, head), is_head(names, b, other)
  claim head.property == other.property
  claim head.is_related or other.is_related
}

spec fn Rivals.is_listed(self, families: Families, key: (Style, Property)) -> Bool {
  head = @heads.get(key.1)?.property else return true
  not @has_property(key.1) or (families.has((key.0, head)) and families[(key.0, head)].has(key.1))
}

// Any two rivals that a style sets are listed together.
pub spec fn Rivals.are_families(self, ranked: Cascade, families: Families) -> Bool {
  every style: Style {
    every a: Property {
      every b: Property {
        not (@pairs(a, b)
            and @has_property(a)
            and @has_property(b)
            and ranked.stacks.has((style, a))
            and ranked.stacks.has((style, b)))
          or (@heads.get(a)?.property is some(head)
            and families.has((style, head))
            and families[(style, head)].has(a)
            and families[(style, head)].has(b))
      }
    }
  }
}
