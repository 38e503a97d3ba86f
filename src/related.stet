// Finds the properties that a browser may not take alone, such as `padding` and `padding-left`.
// Which of two such declarations ranks higher matters, though each has the same value as before.
import ./sheet { Declaration, Property, Rule }

// The properties that are related to some other.
pub type Related { flags: List<Bool> }

pub fn Related.new(names: [Text]) -> Related {
  var numbers = Map<Text, Property>()
  for property, name in names { numbers[name] = property }

  var flags = List.filled(names.size, false)
  for property, name in names {
    for end in 0..name.size - 1 {
      if name[end] != '-' { continue }
      stem = numbers.get(name[..end]) else continue
      flags[stem] = true
      flags[property] = true
    }
  }

  Related { flags }
}

pub fn Related.has(self, declaration: Declaration) -> Bool { @flags[declaration.property] }

pub fn Related.is_in(self, rule: Rule) -> Bool { rule.declarations.any(one => @has(one)) }

// Lists the related properties that these declarations set, in order.
pub fn Related.among(self, declarations: [Declaration]) -> List<Property> {
  declarations.filter(one => @has(one)).map(one => one.property)
}

// Says whether each of the rule's styles keeps its related declarations in order, if the rule is
// moved past these others.
pub fn Related.can_pass(self, rule: Rule, others: [Rule]) -> Bool {
  not @is_in(rule) or not others.any(other => @is_in(other) and rule.shares_style(other))
}
