part of related

// The head is the property's shortest shorthand, or is the property itself if it has none.
spec fn is_head(names: [Text], property: Int, head: Int) -> Bool {
  0 <= property < names.size
    and 0 <= head < names.size
    and (head == property or is_part(names[property], names[head]))
    and every other in names {
      not is_part(names[property], other) or names[head].size <= other.size
    }
}

proof fn rivals_share_a_head(names: [Text], a: Int, b: Int, head: Int, other: Int) {
  require transcript.has_no_repeat(names), are_rivals(names, a, b)
  require is_head(names, a, head), is_head(names, b, other)
  claim head == other
}

spec fn Families.is_listed(
  self,
  has_parts: [Bool],
  groups: Map<(Style, Property), List<Property>>,
  key: (Style, Property),
) -> Bool {
  head = @heads.get(key.1) else return true
  has_parts.get(head) != true or (groups.has((key.0, head)) and groups[(key.0, head)].has(key.1))
}

// Any two rivals that a style sets are listed together.
pub spec fn Families.are_members(
  self,
  ranked: Cascade,
  groups: Map<(Style, Property), List<Property>>,
) -> Bool {
  every style: Style {
    every a: Property {
      every b: Property {
        not (@pairs(a, b) and ranked.stacks.has((style, a)) and ranked.stacks.has((style, b)))
          or (@heads.get(a) is some(head)
            and groups.has((style, head))
            and groups[(style, head)].has(a)
            and groups[(style, head)].has(b))
      }
    }
  }
}
