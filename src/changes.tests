import random
import ./alignment
import ./model
import ./parser
import ./plain/changes as plain
import ./report

// Returns what's printed, and whether there's any change.
fn answer(before: Sheet, after: Sheet, renames: Map<Text, Text> = Map()) -> (Text, Bool) {
  partners = before.styles.map(name => Style.of(try after.styles.find(renames.get(name) else name)))
  (first, second) = alignment.align(before, after) else panic("the model has few conditions")
  (was, now) = (Survey.new(first), Survey.new(second))
  found = find(was, now, partners)
  var bytes = List<u8>()
  report.changes(was, now, found, piece => bytes.extend(piece))
  (bytes.utf8_lossy(), not found.is_empty())
}

test "the changes are the model's, word for word" (seed: u64) {
  (before, after) = model.edited_pair(seed)
  var rng = random.new(seed), renames = Map<Text, Text>()
  for name in before.styles {
    if rng.below(4) == 0 { renames[name] = after.styles[rng.below(after.styles.size)] }
  }

  expect answer(before, after, renames) == plain.answer(before, after, renames)
}

test "a sheet is unchanged from itself, and from its shortened list" (seed: u64, is_wide: Bool) {
  sheet = if is_wide { model.wide_sheet(seed) } else { model.shorthand_sheet(seed) }
  short = parser.parse(report.shortened(Survey.new(sheet)))
  for (before, after) in [(sheet, sheet), (sheet, short), (short, sheet)] {
    (text, has_changed) = answer(before, after)
    expect not has_changed
    expect text.cut('\n').1 == sheet.styles.map(name => "  {name} is unchanged\n").join("")
  }
}
