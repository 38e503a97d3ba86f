// The slow twin of src/grouping/. It tries each move on the whole sheet, in every state.
import ./equivalence
import ../model
import ../sheet { Rule, Sheet }

// Rules for more styles come first. Of two for as many, it's the one that has the first style that
// they don't share.
pub fn belongs_above(sheet: Sheet, a: Rule, b: Rule) -> Bool {
  if a.styles.size != b.styles.size { return a.styles.size > b.styles.size }
  for style in 0..sheet.styles.size {
    if a.styles.has(style) != b.styles.has(style) { return a.styles.has(style) }
  }

  false
}

// The order that's asked for, whatever it would change.
pub fn wholly_grouped(sheet: Sheet) -> Sheet {
  var sorted = copy sheet
  sorted.rules.sort_with((a, b) => belongs_above(sheet, a, b))
  sorted
}

pub fn mean_the_same(a: Sheet, b: Sheet) -> Bool {
  equivalence.are_equivalent(a, b) and model.all_contests(a) == model.all_contests(b)
}

pub fn by_style(sheet: Sheet) -> Sheet {
  var best = copy sheet
  for bottom in reverse 0..sheet.rules.size {
    var chosen = copy best
    for at in 0..bottom {
      rule = best.rules[at]
      if best.rules[at + 1..=bottom].any(later => later.styles == rule.styles) { continue }
      if not belongs_above(sheet, chosen.rules[bottom], rule) { continue }
      var moved = copy best
      moved.rules.remove(at)
      moved.rules.insert(bottom, rule)
      if mean_the_same(sheet, moved) { chosen = moved }
    }

    best = chosen
  }

  best
}
