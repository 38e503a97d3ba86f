part of related

// The head is the property's shortest shorthand, or is the property itself if it has none.
spec fn is_head(names: [Text], property: Int, head: Int) -> Bool {
  0 <= property < names.size
    and 0 <= head < names.size
    and (head == property or is_part(names[property], names[head]))
    and every other in names {
      not is_part(names[property], other) or names[head].size <= other.size
    }
}

// Of two shorthands of one name, the longer is a part of the shorter.
proof fn shorthands_nest(name: Text, short: Text, long: Text) {
  require is_part(name, short), is_part(name, long), short.size <= long.size
  claim short == long or is_part(long, short)
}

proof fn parts_of_parts(name: Text, shorthand: Text, outer: Text) {
  require is_part(name, shorthand), is_part(shorthand, outer)
  claim is_part(name, outer)
}

// A part's head is that of its shorthand.
proof fn heads_are_inherited(names: [Text], part: Int, shorthand: Int, head: Int, outer: Int) {
  require transcript.has_no_repeat(names), is_head(names, part, head)
  require 0 <= shorthand < names.size, is_part(names[part], names[shorthand])
  claim is_head(names, shorthand, head)
  claim if is_head(names, shorthand, outer) { outer == head }

  shorthands_nest(names[part], names[head], names[shorthand])
  prove every other in names {
    if is_part(names[shorthand], other) { is_part(names[part], other) }
  } by {
    parts_of_parts(names[part], names[shorthand], other)
  }
}

proof fn rivals_share_a_head(names: [Text], a: Int, b: Int, head: Int, other: Int) {
  require transcript.has_no_repeat(names), are_rivals(names, a, b)
  require is_head(names, a, head), is_head(names, b, other)
  claim head == other

  if is_part(names[a], names[b]) {
    heads_are_inherited(names, a, b, head, other)
  } else if is_part(names[b], names[a]) {
    heads_are_inherited(names, b, a, other, head)
  } else if names.find_where(third => is_part(names[a], third) and is_part(names[b], third))
      is some(third) {
    heads_are_inherited(names, b, third, other, other)
    heads_are_inherited(names, a, third, head, other)
  }
}

spec fn Families.is_listed(
  self,
  has_parts: [Bool],
  groups: Map<(Style, Property), List<Property>>,
  key: (Style, Property),
) -> Bool {
  head = @heads.get(key.1) else return true
  has_parts.get(head) != true or (groups.has((key.0, head)) and groups[(key.0, head)].has(key.1))
}

// Any two rivals that a style sets are listed together.
pub spec fn Families.are_members(
  self,
  ranked: Cascade,
  groups: Map<(Style, Property), List<Property>>,
) -> Bool {
  every style: Style {
    every a: Property {
      every b: Property {
        not (@pairs(a, b) and ranked.stacks.has((style, a)) and ranked.stacks.has((style, b)))
          or (@heads.get(a) is some(head)
            and groups.has((style, head))
            and groups[(style, head)].has(a)
            and groups[(style, head)].has(b))
      }
    }
  }
}
