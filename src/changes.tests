import random
import ./alignment
import ./model
import ./plain/changes as plain
import ./report

// Returns what's printed, and whether there's any change.
fn answer(before: Sheet, after: Sheet, renames: Map<Text, Text> = Map()) -> (Text, Bool) {
  partners = before.styles.map(name => Style.of(try after.styles.find(renames.get(name) else name)))
  (first, second) = alignment.align(before, after) else panic("the model has few conditions")
  (was, now) = (Survey.new(first), Survey.new(second))
  found = find(was, now, partners)
  var bytes = List<u8>()
  report.changes(was, now, found, piece => bytes.extend(piece))
  (bytes.utf8_lossy(), not found.is_empty())
}

test "the changes are the model's, word for word" (seed: u64) {
  (before, after) = model.edited_pair(seed)
  var rng = random.new(seed), renames = Map<Text, Text>()
  for name in before.styles {
    if rng.below(4) == 0 { renames[name] = after.styles[rng.below(after.styles.size)] }
  }

  expect answer(before, after, renames) == plain.answer(before, after, renames)
}
