import ./model
import ./plain/cover as plain

test "a region has the plain version's selectors, and its lowest state" (seed: u64) {
  sheet = model.wide_sheet(seed)
  allowed = sheet.allowed()
  var left = copy allowed, states = allowed.blank()
  for rule in sheet.rules.first_items(5) { left.move_to(edit states, rule.selector) }

  rows = grid.rows_of(allowed)
  expect describe(Layout.new(rows), grid.rows_of(states)) == states.first().map(example => Region {
    state_count: states.count(),
    example,
    selectors: plain.describe(states, allowed),
  })
}

test "states that aren't allowed make no region" {
  allowed = [each(row.empty, row.row_of(_ => 0b01))]
  expect describe(Layout.new(allowed), [row.row_of(_ => 0b10)]) is none
}
