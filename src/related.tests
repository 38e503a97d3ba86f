import ./model

fn names_from(spellings: [List<u8>]) -> List<Text> {
  spellings.map(
    spelling => spelling.first_items(4)
      .map(letter => if letter % 2 == 0 { "a" } else { "-" })
      .join("")
  )
}

test "a property is flagged just if the model gives it a rival" (spellings: List<List<u8>>) {
  names = names_from(spellings)
  expect Related.new(names).flags
    == names.map(name => names.any(other => model.are_rivals(names, name, other)))
}

test "the pairs are those that the model relates, in order" (spellings: List<List<u8>>) {
  names = Set.of(names_from(spellings)).into_list()
  numbers = model.numbers(names.size)
  expect pairs(names) == numbers.flat_map(
    a => numbers.filter(b => model.are_related(names[a], names[b])).map(b => (a, b))
  )
}

test "two properties are rivals in a family just if they are in the model" (
  spellings: List<List<u8>>,
) {
  names = Set.of(names_from(spellings)).into_list()
  families = Families.new(names)
  for a, name in names {
    for b, other in names {
      expect families.are_rivals(a, b) == model.are_rivals(names, name, other)
    }
  }
}
