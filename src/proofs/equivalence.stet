part of equivalence

proof fn stacks_agree_as_sheets_do(
  before: Survey,
  after: Sheet,
  ranked: Cascade,
  style: Style,
  property: Property,
) {
  require ranked.ranks(after)

  spec stack_before = before.ranked.stack_at(style, property)
  spec stack_after = ranked.stack_at(style, property)
  claim agree_on(before.sheet, after, style, property)
    == stacks_agree(before.space, stack_before, stack_after)

  prove every state: State {
    (value_in(stack_before, state) == value_in(stack_after, state)) == every value: Value {
      meaning.has_value(before.sheet, style, property, state, value)
        == meaning.has_value(after, style, property, state, value)
    }
  } by {
    cascade.first_match_wins(before.sheet, style, property, stack_before, state)
    cascade.first_match_wins(after, style, property, stack_after, state)
    if value_in(stack_before, state) is some(value) {
      prove meaning.has_value(before.sheet, style, property, state, value)
    }

    if value_in(stack_after, state) is some(value) {
      prove meaning.has_value(after, style, property, state, value)
    }
  }
}

proof fn layers_number_the_value(
  states: Space,
  stack: [Entry],
  values: Map<Value, Size>,
  made: [Layer],
  block: Block,
  place: Place,
) {
  require are_layers_of(states, stack, values, made), states.blocks.has(block)
  claim if value_in(stack, states.state_at(block, place)) is some(value) {
    values.has(value) and value_at(made, block, place) == values.get(value)
  } else {
    value_at(made, block, place) is none
  }

  state = states.state_at(block, place)
  prove every at in 0..made.size {
    made[at].shape.matches(block, place) == stack[at].selector.matches(state)
  }
}
