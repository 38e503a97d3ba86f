import ../model { sheet_of }

test "the check refuses a rival's declaration that's lost, changed or moved" {
  before = Survey.new(sheet_of(`all { p: 0; p-x: 1 } b when x { p: 0 !important }`))
  expect are_kept(before, before.sheet)
  expect are_kept(
    before,
    sheet_of(`a { p: 0; p-x: 1 } b { p: 0; p-x: 1 } b when x { p: 0 !important }`),
  )

  wrong = each(
    `all { p: 0; p-x: 1 }`,
    `all { p: 0; p-x: 1 } b when x { p: 0 }`,
    `all { p: 0; p-x: 1 } b when x and y { p: 0 !important }`,
    `all { p: 0; p-x: 1 } all when x { p: 0 !important }`,
    `a { p: 0; p-x: 1 } b { p-x: 1; p: 0 } b when x { p: 0 !important }`,
  )
  expect not are_kept(before, sheet_of(wrong))
}
