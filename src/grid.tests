import ./model

test "a selector removes from rows what it removes from a mask" (seed: u64) {
  sample = model.wide_sheet(seed)
  for rule in sample.rules {
    var expected = sample.allowed(), rows = rows_of(expected)
    _ = expected.remove(rule.selector)
    remove(edit rows, rule.selector)
    expect rows == rows_of(expected)
  }
}
