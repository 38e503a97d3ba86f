import ./model

// Each step gives one rule the styles or the selector of another, or empties it.
test "an edit is accepted just when the model sees no change" (seed: u64, steps: [(u8, u8); 4]) {
  var sheet = model.random_sheet(seed)
  if sheet.rules.is_empty() { return }
  for edit rule in sheet.rules {
    rule.declarations.sort_by(declaration => declaration.property)
    rule.declarations.dedup_by(declaration => declaration.property)
  }

  expected = model.all_values(sheet)
  var draft = Draft.new(sheet, sheet.allowed())
  for (target, source) in steps {
    position = Int(target) % sheet.rules.size
    other = sheet.rules[Int(source) % sheet.rules.size]
    var edited = copy sheet
    match source % 3 {
      0 => edited.rules[position].selector = other.selector
      1 => edited.rules[position].styles = other.styles
      else => edited.rules[position].declarations.clear()
    }

    is_accepted = draft.replace(
      [Placed { position, rule: sheet.rules[position] }],
      [Placed { position, rule: edited.rules[position] }],
    )
    expect is_accepted == (model.all_values(edited) == expected)
    if is_accepted { sheet = edited }
  }
}
