import random
import scan
import ./model
import ./selector { Condition }
import ./sheet { Constraint, Rule }

// Puts conditions that nothing mentions among the sheet's own, which keep their names and order.
fn spread(narrow: Sheet, count: Int, seed: u64) -> Sheet {
  var rng = random.new(seed), places: List<Condition> = List.filled_by(count - 1, c => c)
  rng.shuffle(edit places)
  places.insert(0, count - 1)
  places.truncate(narrow.conditions.size)
  places.sort()

  var wide = Sheet { ..narrow, conditions: List.filled_by(count, c => "unused{c}") }
  for c, name in narrow.conditions { wide.conditions[places[c]] = name }
  wide.rules = narrow.rules.map(rule => Rule { ..rule, selector: moved(rule.selector, places) })
  wide.constraints = narrow.constraints.map(constraint => match constraint {
    :forbid(terms) => Constraint.forbid(moved(terms, places))
    :exactly_one(group) => Constraint.exactly_one(group.map(c => places[c]))
    :at_most_one(group) => Constraint.at_most_one(group.map(c => places[c]))
  })

  wide
}

fn moved(terms: Selector, places: [Condition]) -> Selector {
  var made = Selector {}
  for c, place in places {
    made.on |= ((terms.on >> c) & 1) << place
    made.off |= ((terms.off >> c) & 1) << place
  }

  made
}

// Leaves out the lines that count states or declare conditions.
fn findings(sheet: Sheet) -> List<Text> {
  var bytes = List<u8>()
  everything(Survey.new(sheet), piece => bytes.extend(piece))
  text = bytes.utf8_lossy()
  marks: List<Text> = ["Differences in ", " state: ", " states: "]
  text.lines()
    .filter(
      line => not line.starts_with("conditions ") and not marks.any(mark => line.contains(mark))
    )
    .map(line => "{line}")
}

// The other tests hold small sheets to the model, so this holds large ones to it too. Above sixteen
// conditions, a selector is stored in two parts. test/exact.py goes on to 24.
test "conditions that nothing mentions change no finding" (seed: u64, extra: u8) {
  set_time_limit(120s)
  narrow = model.random_sheet(seed)
  expect findings(spread(narrow, 13 + extra % 8, seed)) == findings(narrow)
}

fn differences_text(rules: Str) -> Text {
  surveyed = Survey.new(parser.parse("styles a, b\n{rules}"))
  var bytes = List<u8>()
  differences(surveyed, difference.compare_all(surveyed, [0, 1]), piece => bytes.extend(piece))
  bytes.utf8_lossy()
}

// Tries each run of words in a report as a value, since a user may copy one into a rule.
test "no value reads the same as an unset property" {
  words = differences_text("a \{ p: 1 }").words().list()
  for start in 0..words.size {
    for end in start + 1..=min(start + 4, words.size) {
      value = words[start..end].join(" ")
      shown = differences_text("a \{ p: {value} }") catch scan.ParseError(_) { continue }
      expect not shown.contains("p: {value} in a, {value} in b\n")
    }
  }
}
