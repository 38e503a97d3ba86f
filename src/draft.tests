import ./model

fn values(sheet: Sheet) -> List<Size?> {
  var found = List<Size?>()
  for state in model.allowed_states(sheet) {
    for style in 0..sheet.styles.size {
      for property in 0..sheet.properties.size {
        found.push(model.value(sheet, style, property, state))
      }
    }
  }

  found
}

// Each step gives one rule the styles or the selector of another, or empties it.
test "an edit is accepted just when the model sees no change" (seed: u64, steps: [(u8, u8); 4]) {
  var sheet = model.random_sheet(seed)
  if sheet.rules.is_empty() { return }
  for edit rule in sheet.rules {
    rule.declarations.sort_by(declaration => declaration.property)
    rule.declarations.dedup_by(declaration => declaration.property)
  }

  expected = values(sheet)
  var draft = Draft.new(sheet, sheet.allowed())
  for (target, source) in steps {
    position = Int(target) % sheet.rules.size
    other = sheet.rules[Int(source) % sheet.rules.size]
    var edited = copy sheet
    match source % 3 {
      0 => edited.rules[position].selector = other.selector
      1 => edited.rules[position].styles = other.styles
      else => edited.rules[position].declarations.clear()
    }

    is_accepted = draft.replace(
      [Placed { position, rule: sheet.rules[position] }],
      [Placed { position, rule: edited.rules[position] }],
    )
    expect is_accepted == (values(edited) == expected)
    if is_accepted { sheet = edited }
  }
}
