// What a sheet means, one state at a time, in the words of README.md. The claims are stated in
// these terms, so nothing here may use a mask, a priority word or a stack.
import ./selector { Condition, State }
import ./sheet { Constraint, Sheet }

pub spec fn is_allowed(sheet: Sheet, state: State) -> Bool {
  state < 1 << sheet.conditions.size
    and every constraint in sheet.constraints { permits(constraint, state) }
}

pub spec fn permits(constraint: Constraint, state: State) -> Bool {
  match constraint {
    :forbid(terms) => not terms.matches(state)
    :at_most_one(group) => no_two_are_on(group, state)
    :exactly_one(group) => no_two_are_on(group, state) and any c in group { has_bit(state, c) }
  }
}

pub spec fn no_two_are_on(group: [Condition], state: State) -> Bool {
  every j in 0..group.size {
    every i in 0..j { not (has_bit(state, group[i]) and has_bit(state, group[j])) }
  }
}
