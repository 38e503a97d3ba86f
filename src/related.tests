import ./model

test "a property is related just if the model relates it to another" (spellings: List<List<u8>>) {
  names: List<Text> = spellings.map(
    spelling => spelling.first_items(4)
      .map(letter => if letter % 2 == 0 { "a" } else { "-" })
      .join("")
  )
  expect Related.new(names).flags
    == names.map(name => names.any(other => model.are_related(name, other)))
}
