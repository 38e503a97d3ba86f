// Shortens a rule list by small edits, each of which the draft accepts only if it changes no value.
//
// Dropping a condition or moving a rule changes how it ranks, so no edit is assumed to be safe. The
// result is one that none of these edits improves, which may not be the shortest possible.
import ./cascade { Cascade, Position }
import ./dead
import ./draft { Draft, Placed }
import ./equivalence
import ./mask { Mask }
import ./sheet { Declaration, Rule, Sheet }

pub fn shorten(original: Sheet) -> Sheet {
  allowed = original.allowed()
  var short = copy original
  drop_dead(edit short, allowed)

  // Every edit removes something, so this ends.
  loop {
    before = copy short.rules
    run_pass(edit short, allowed, drop_declarations)
    run_pass(edit short, allowed, drop_importance)
    run_pass(edit short, allowed, drop_terms)
    if short.rules == before { break }
  }

  if not equivalence.are_equivalent(original, short) { panic("shortening changed a value") }
  short
}

// Afterward no rule sets a property twice, as a draft requires.
fn drop_dead(edit sheet: Sheet, allowed: Mask) {
  is_live = dead.live_declarations(sheet, allowed, Cascade.new(sheet))
  for position, edit rule in sheet.rules {
    for slot in reverse 0..rule.declarations.size {
      if not is_live[position][slot] { _ = rule.declarations.remove(slot) }
    }
  }
}

// A pass empties a rule to remove it, so that positions stay as the draft knows them.
fn run_pass(edit sheet: Sheet, allowed: Mask, pass: fn(edit List<Rule>, edit Draft)) {
  var trial = Draft.new(sheet, allowed)
  pass(edit sheet.rules, edit trial)
  sheet.rules.retain(rule => rule.declarations.size > 0)
}

// Later rules are tried first, since they tend to be patches on earlier ones.
fn drop_declarations(edit rules: List<Rule>, edit trial: Draft) {
  for position in reverse 0..rules.size {
    edit rule = rules[position]
    for slot in reverse 0..rule.declarations.size {
      if trial.replace([part(position, rule, [rule.declarations[slot]])], []) {
        _ = rule.declarations.remove(slot)
      }
    }
  }
}

fn drop_importance(edit rules: List<Rule>, edit trial: Draft) {
  for position, edit rule in rules {
    for slot in 0..rule.declarations.size {
      loud = rule.declarations[slot]
      if not loud.is_important { continue }
      quiet = Declaration { ..loud, is_important: false }
      if trial.replace([part(position, rule, [loud])], [part(position, rule, [quiet])]) {
        rule.declarations[slot] = quiet
      }
    }
  }
}

// This also merges `when a and b` with `when a and not b`: one widens, and the other then goes.
fn drop_terms(edit rules: List<Rule>, edit trial: Draft) {
  for position, edit rule in rules {
    for term in reverse rule.selector.terms() {
      wider = Rule { ..rule, selector: rule.selector.minus(term) }
      if trial.replace(
        [Placed { position, rule: copy rule }],
        [Placed { position, rule: copy wider }],
      ) {
        rule = wider
      }
    }
  }
}

fn part(position: Position, rule: Rule, take declarations: List<Declaration>) -> Placed {
  Placed {
    position,
    rule: Rule { styles: rule.styles, selector: rule.selector, declarations, line: rule.line },
  }
}
