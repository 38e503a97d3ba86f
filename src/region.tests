import ./model
import ./plain/cover as plain
import ./plain/sets

test "a region has the plain version's selectors, and its lowest state" (seed: u64) {
  sheet = model.wide_sheet(seed)
  allowed = sheet.allowed()
  var left = copy allowed, states = sets.blank(allowed)
  for rule in sheet.rules.first_items(5) { sets.move_to(edit left, edit states, rule.selector) }

  rows = grid.rows_of(allowed)
  expect describe(Layout.new(rows), grid.rows_of(states))
    == sets.first(states).map(example => Region {
      state_count: states.count(),
      example,
      selectors: plain.describe(states, allowed),
    })
}

test "states that aren't allowed make no region" {
  allowed = [each(row.empty, row.row_of(_ => 0b01))]
  expect describe(Layout.new(allowed), [row.row_of(_ => 0b10)]) is none
}
