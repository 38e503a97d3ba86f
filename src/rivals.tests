import ./model

test "a property is flagged just if the model gives it a rival" (spellings: List<List<u8>>) {
  names = model.property_names(spellings)
  expect Rivals.new(names).has_rival
    == names.map(name => names.any(other => model.are_rivals(names, name, other)))
}

test "two properties are rivals in a family just if they are in the model" (
  spellings: List<List<u8>>,
) {
  names = model.property_names(spellings)
  rivals = Rivals.new(names)
  for a, name in names {
    for b, other in names {
      expect rivals.are_rivals(a, b) == model.are_rivals(names, name, other)
    }
  }
}
