import ./model
import ./plain/sets

test "a selector's shape has as many states as it matches" (seed: u64) {
  sample = model.wide_sheet(seed)
  space = Space.new(sample)
  allowed = sample.allowed()
  for rule in sample.rules {
    shape = space.shape(rule.selector)
    count = space.blocks.sum(block => {
      shape.in_block(block).inside(block.allowed).sum(word => word.count_ones())
    })

    expect count == sets.matching(allowed, rule.selector).count()
  }
}
