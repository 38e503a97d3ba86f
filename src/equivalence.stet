// Checks a shortened list against its original in every state. It uses none of the draft's code.
import ./cascade { Cascade, Entry }
import ./row { Place, Row, has_any, union, without }
import ./sheet { Sheet, Value }
import ./space { Block, Shape, Space }
import ./survey { Survey }

// The two sheets have to have the same names and constraints.
pub fn are_equivalent(before: Survey, after: Sheet) -> Bool {
  ranked_after = Cascade.new(after)
  for style in 0..after.styles.size {
    for property in 0..after.properties.size {
      stack_before = before.ranked.stack(style, property)
      stack_after = ranked_after.stack(style, property)
      if not give_same_values(before.space, stack_before, stack_after) { return false }
    }
  }

  true
}

// `value` counts just the values of the stacks that are being compared.
data Layer { shape: Shape, value: Size }

fn give_same_values(states: Space, before: [Entry], after: [Entry]) -> Bool {
  var values = Map<Value, Size>()
  layers_before = layers(states, before, edit values)
  layers_after = layers(states, after, edit values)
  var expected = List.filled(values.size, row.empty)
  states.blocks.all(block => agree(block, layers_before, layers_after, edit expected))
}

spec fn value_at(stack: [Layer], block: Block, place: Place) -> Size? {
  stack.first_where(layer => layer.shape.matches(block, place))?.value
}

// `expected` is scratch space, with a row for each value.
simd fn agree(block: Block, before: [Layer], after: [Layer], edit expected: [Row]) -> Bool {
  tested claim if result {
    every place in 0..512 {
      if row.has(block.allowed, place) {
        value_at(before, block, place) == value_at(after, block, place)
      }
    }
  }

  expected.fill(row.empty)
  var unset_before = block.allowed
  for layer in before {
    stamp = layer.shape.in_block(block)
    expected[layer.value] = union(expected[layer.value], stamp.inside(unset_before))
    unset_before = stamp.outside(unset_before)
  }

  var unset_after = block.allowed, changed = row.empty
  for layer in after {
    stamp = layer.shape.in_block(block)
    changed = union(changed, without(stamp.inside(unset_after), expected[layer.value]))
    unset_after = stamp.outside(unset_after)
  }

  not has_any(union(changed, without(unset_after, unset_before)))
}

fn layers(states: Space, stack: [Entry], edit values: Map<Value, Size>) -> List<Layer> {
  stack.map(entry => {
    next = values.size
    Layer { shape: states.shape(entry.selector), value: values.get_or_insert(entry.value, next) }
  })
}
