import ./model

test "the pairs are those that the model relates, in order" (spellings: List<List<u8>>) {
  names = model.property_names(spellings)
  numbers = model.numbers(names.size)
  expect related_pairs(names) == numbers.flat_map(
    a => numbers.filter(b => model.are_related(names[a], names[b])).map(b => (a, b))
  )
}
