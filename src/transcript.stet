// Checks a sheet that was printed and read back against its original.
part proofs/transcript

import ./meaning { have_same_header, have_same_values, look_the_same, shows }
import ./selector { State }
import ./sheet { Declaration, Sheet, Style }

// The two have to say the same, rule for rule. Only their line numbers may differ, and the numbers
// that they give to properties and values.
pub fn is_faithful(a: Sheet, b: Sheet) -> Bool {
  claim if result { look_the_same(a, b) }

  if a.styles != b.styles or a.conditions != b.conditions or a.constraints != b.constraints {
    return false
  }

  are_distinct(a.properties) and are_distinct(b.properties) and have_same_rules(a, b)
}

fn have_same_rules(a: Sheet, b: Sheet) -> Bool {
  claim result == is_transcript(a, b)

  a.rules.size == b.rules.size and every at, own in a.rules {
    own.styles == b.rules[at].styles
      and own.selector == b.rules[at].selector
      and own.declarations.size == b.rules[at].declarations.size
      and every slot, declaration in own.declarations {
        say_the_same(a, declaration, b, b.rules[at].declarations[slot])
      }
  }
}

fn say_the_same(a: Sheet, own: Declaration, b: Sheet, other: Declaration) -> Bool {
  own.is_important == other.is_important
    and is_same_name(a.properties, own.property, b.properties, other.property)
    and is_same_name(a.values, own.value, b.values, other.value)
}

fn is_same_name(names: [Text], at: Size, other_names: [Text], other_at: Size) -> Bool {
  at < names.size and other_at < other_names.size and names[at] == other_names[other_at]
}

pub spec fn has_no_repeat(names: [Text]) -> Bool {
  every i in 0..names.size {
    every j in 0..names.size { i == j or names[i] != names[j] }
  }
}

pub fn are_distinct(names: [Text]) -> Bool {
  claim if result { has_no_repeat(names) }

  var seen = Set<Text>()
  for name in names {
    if seen.has(name) { return false }
    seen.add(name)
  }

  true
}
