import ./model
import ./plain/selectors
import ./sheet { Sheet }

// Each step drops a declaration, moves a rule, or widens one. Steps often repeat, which tries what
// the draft remembers.
test "an edit is accepted just when the model sees no change" (seed: u64, steps: [(u8, u8); 4]) {
  var sample = model.without_repeats(model.random_sheet(seed))
  if sample.rules.is_empty() { return }
  for edit rule in sample.rules { rule.selector.off &= ~rule.selector.on }

  expected = model.all_values(sample)
  surveyed = Survey.new(sample)
  var draft = Draft.new(surveyed, _ => true)
  for (target, choice) in steps {
    position = Int(target) % sample.rules.size
    rule = sample.rules[position]
    last = rule.declarations.last() else continue
    var edited = copy sample
    if choice % 3 == 0 {
      draft.widen(position, edit edited.rules[position])
      expect edited == widened(sample, position, expected)
      sample = edited
      continue
    }

    edited.rules[position].declarations.pop()
    is_accepted = if choice % 3 == 1 {
      draft.remove(position, rule, last)
    } else {
      changed = Declaration { ..last, is_important: not last.is_important }
      edited.rules[position].declarations.push(changed)
      var moves = List<Move>()
      draft.plan(edit moves, position, rule, last, rank(position, rule.selector, changed))
      draft.move_all(edit moves)
    }

    expect is_accepted == (model.all_values(edited) == expected)
    if is_accepted { sample = edited }
  }
}

fn widened(take sample: Sheet, position: Position, expected: [Size?]) -> Sheet {
  for term in reverse sample.rules[position].selector.terms() {
    narrow = sample.rules[position].selector
    sample.rules[position].selector = selectors.minus(narrow, term)
    if model.all_values(sample) != expected { sample.rules[position].selector = narrow }
  }

  sample
}
