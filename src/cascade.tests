import ./model

test "importance beats more conditions, which beat a later position" {
  last = (1 << 56) - 1
  expect priority(true, 0, 0) > priority(false, 63, last)
  expect priority(false, 1, 0) > priority(false, 0, last)
  expect priority(false, 1, 1) > priority(false, 1, 0)
}

test "the allowed states and their winners are the model's" (seed: u64) {
  sample = model.random_sheet(seed)
  cascade = Cascade.new(sample)
  allowed = sample.allowed()
  states = model.allowed_states(sample)
  expect allowed.count() == states.size and states.all(state => allowed.has(state))
  for style in 0..sample.styles.size {
    for property in 0..sample.properties.size {
      for state in states {
        found = winner(cascade.stack(style, property), state)
        expect found.map(entry => (Size(entry.rule), entry.slot))
          == model.winner(sample, style, property, state)
      }
    }
  }
}
