// Checks a shortened list against its original in every state. It uses none of the draft's code.
part proofs/equivalence

import ./cascade { Cascade, Entry, value_in }
import ./meaning { agree_on, have_same_header, have_same_values }
import ./row { Place, Row, has_any, union, without }
import ./selector { State }
import ./sheet { Property, Sheet, Style, Value }
import ./space { Block, Shape, Space }
import ./survey { Survey }

pub fn are_equivalent(before: Survey, after: Sheet) -> Bool {
  claim result == (have_same_header(before.sheet, after) and have_same_values(before.sheet, after))

  Sheet { styles, conditions, constraints, properties, values, .. } = before.sheet
  if after.styles != styles or after.conditions != conditions or after.constraints != constraints {
    return false
  }

  if after.properties != properties or after.values != values { return false }

  ranked_after = Cascade.new(after)
  keys = before.ranked.stacks.keys()
    + ranked_after.stacks.keys().filter(key => not before.ranked.stacks.has(key))
  for done, (style, property) in keys {
    invariant every key in keys[..done] { agree_on(before.sheet, after, key.0, key.1) }

    stack_before = before.ranked.stack(style, property)
    stack_after = ranked_after.stack(style, property)
    proof stacks_agree_as_sheets_do(before, after, ranked_after, style, property)
    if not give_same_values(before.space, stack_before, stack_after) { return false }
  }

  prove every style: Style {
    every property: Property { agree_on(before.sheet, after, style, property) }
  } by {
    stacks_agree_as_sheets_do(before, after, ranked_after, style, property)
  }

  true
}

pub spec fn stacks_agree(states: Space, before: [Entry], after: [Entry]) -> Bool {
  every state: State {
    not states.has(state) or value_in(before, state) == value_in(after, state)
  }
}

// `value` counts just the values of the stacks that are being compared.
data Layer { shape: Shape, value: Size }

pub fn give_same_values(states: Space, before: [Entry], after: [Entry]) -> Bool {
  claim result == stacks_agree(states, before, after)

  if cascade.are_alike(before, after) { return true }
  var values = Map<Value, Size>()
  layers_before = layers(states, before, edit values)
  layers_after = layers(states, after, edit values)
  prove every block in states.blocks {
    every place in 0..512 {
      (value_at(layers_before, block, place) == value_at(layers_after, block, place))
        == (value_in(before, states.state_at(block, place))
          == value_in(after, states.state_at(block, place)))
    }
  } by {
    layers_number_the_value(states, before, values, layers_before, block, place)
    layers_number_the_value(states, after, values, layers_after, block, place)
  }

  var expected = List.filled(values.size, row.empty)
  for done, block in states.blocks {
    invariant every at in 0..done { layers_agree(states.blocks[at], layers_before, layers_after) }

    if not agree(block, layers_before, layers_after, edit expected) { return false }
  }

  true
}

spec fn value_at(stack: [Layer], block: Block, place: Place) -> Size? {
  stack[try stack.find_where(layer => layer.shape.matches(block, place))].value
}

spec fn layers_agree(block: Block, before: [Layer], after: [Layer]) -> Bool {
  every place in 0..512 {
    not row.has(block.allowed, place)
      or value_at(before, block, place) == value_at(after, block, place)
  }
}

// `unset` has the allowed places that none of the first `count` layers matches.
spec fn is_unset(unset: Row, block: Block, stack: [Layer], count: Int) -> Bool {
  every place in 0..512 {
    row.has(unset, place)
      == (row.has(block.allowed, place)
        and every at in 0..min(count, stack.size) { not stack[at].shape.matches(block, place) })
  }
}

// `expected` is scratch space, with a row for each value.
simd fn agree(block: Block, before: [Layer], after: [Layer], edit expected: [Row]) -> Bool {
  claim result == layers_agree(block, before, after)

  expected.fill(row.empty)
  var unset_before = block.allowed
  for done, layer in before {
    invariant is_unset(unset_before, block, before, done)
    invariant every value in 0..expected.size {
      every place in 0..512 {
        row.has(expected[value], place)
          == (row.has(block.allowed, place)
            and not row.has(unset_before, place)
            and value_at(before, block, place) == value)
      }
    }

    stamp = layer.shape.in_block(block)
    prove every place in 0..512 {
      if row.has(stamp.inside(unset_before), place) {
        value_at(before, block, place) == layer.value
      }
    }

    expected[layer.value] = union(expected[layer.value], stamp.inside(unset_before))
    unset_before = stamp.outside(unset_before)
  }

  prove every place in 0..512 {
    row.has(unset_before, place)
      == (row.has(block.allowed, place) and value_at(before, block, place) is none)
  }

  var unset_after = block.allowed, changed = row.empty
  for done, layer in after {
    invariant is_unset(unset_after, block, after, done)
    invariant every place in 0..512 {
      row.has(changed, place)
        == (row.has(block.allowed, place)
          and not row.has(unset_after, place)
          and value_at(before, block, place) != value_at(after, block, place))
    }

    stamp = layer.shape.in_block(block)
    prove every place in 0..512 {
      if row.has(stamp.inside(unset_after), place) { value_at(after, block, place) == layer.value }
    }

    changed = union(changed, without(stamp.inside(unset_after), expected[layer.value]))
    unset_after = stamp.outside(unset_after)
  }

  changed = union(changed, without(unset_after, unset_before))

  not has_any(changed)
}

// No two values have the same number.
spec fn is_numbering(values: Map<Value, Size>) -> Bool {
  every a, number in values {
    number < values.size and every b, other in values { a == b or number != other }
  }
}

spec fn are_layers_of(
  states: Space,
  stack: [Entry],
  values: Map<Value, Size>,
  made: [Layer],
) -> Bool {
  made.size == stack.size and every at in 0..made.size {
    states.is_shape_of(made[at].shape, stack[at].selector)
      and values.get(stack[at].value) == made[at].value
  }
}

fn layers(states: Space, stack: [Entry], edit values: Map<Value, Size>) -> List<Layer> {
  proved require is_numbering(values)
  claim is_numbering(values) and are_layers_of(states, stack, values, result)
  claim every value, number in old values { values.get(value) == number }

  var made = List<Layer>()
  made.reserve_exact(stack.size)
  for entry in stack {
    next = values.size
    made.push(Layer {
      shape: states.shape(entry.selector),
      value: values.get_or_insert(entry.value, next),
    })
  }

  made
}
