part of contest

// The entries are all this property's, and the first that matches is the declaration that wins.
spec fn are_entries_for(
  sheet: Sheet,
  style: Style,
  property: Property,
  entries: [Entry],
  state: State,
) -> Bool {
  (every entry in entries { is_entry_of(sheet, style, property, entry) })
    and cascade.is_winner(sheet, style, property, state, winner(entries, state))
}

proof fn winners_are_entries(
  survey: Survey,
  style: Style,
  property: Property,
  entries: [Entry],
  state: State,
) {
  spec stack = survey.ranked.stack_at(style, property)

  require are_winners_of(survey.space, stack, entries), is_allowed(survey.sheet, state)

  claim are_entries_for(survey.sheet, style, property, entries, state)

  cascade.first_match_is_winner(survey.sheet, style, property, stack, state)
}

proof fn winner_is_highest(
  sheet: Sheet,
  style: Style,
  property: Property,
  entries: [Entry],
  state: State,
  best: Entry,
) {
  require are_entries_for(sheet, style, property, entries, state), winner(entries, state) == best
  claim entries.has(best) and best.selector.matches(state)
  claim every entry in entries {
    not (entry.selector.matches(state) and is_above(entry, best))
  } by {
    cascade.priority_outranks(sheet, style, property, entry, property, best)
  }
}

// Where both are set, the property that leads is the one that ranks higher.
pub proof fn leader_ranks_higher(
  survey: Survey,
  style: Style,
  challenger: Property,
  defender: Property,
  contest: Contest,
  state: State,
) {
  spec sheet = survey.sheet

  require challenger != defender, is_allowed(sheet, state)
  require are_winners_of(
    survey.space,
    survey.ranked.stack_at(style, challenger),
    contest.challenger,
  ),
    are_winners_of(survey.space, survey.ranked.stack_at(style, defender), contest.defender)

  claim ranks_higher(sheet, style, challenger, defender, state)
    == (contest.is_set(state) and contest.is_led(state))
  claim ranks_higher(sheet, style, defender, challenger, state)
    == (contest.is_set(state) and not contest.is_led(state))

  winners_are_entries(survey, style, challenger, contest.challenger, state)

  // The same goes for the other side.
  winners_are_entries(survey, style, defender, contest.defender, state)
  first_matches_decide(sheet, style, challenger, defender, contest, state)
}

// That goes for whole stacks too, in any state.
pub proof fn stack_leader_ranks_higher(
  sheet: Sheet,
  style: Style,
  challenger: Property,
  defender: Property,
  contest: Contest,
  state: State,
) {
  require challenger != defender
  require cascade.is_stack_of(sheet, style, challenger, contest.challenger),
    cascade.is_stack_of(sheet, style, defender, contest.defender)

  claim ranks_higher(sheet, style, challenger, defender, state)
    == (contest.is_set(state) and contest.is_led(state))
  claim ranks_higher(sheet, style, defender, challenger, state)
    == (contest.is_set(state) and not contest.is_led(state))

  cascade.first_match_is_winner(sheet, style, challenger, contest.challenger, state)

  // The same goes for the other side.
  cascade.first_match_is_winner(sheet, style, defender, contest.defender, state)
  first_matches_decide(sheet, style, challenger, defender, contest, state)
}

proof fn first_matches_decide(
  sheet: Sheet,
  style: Style,
  challenger: Property,
  defender: Property,
  contest: Contest,
  state: State,
) {
  require challenger != defender
  require are_entries_for(sheet, style, challenger, contest.challenger, state),
    are_entries_for(sheet, style, defender, contest.defender, state)

  claim ranks_higher(sheet, style, challenger, defender, state)
    == (contest.is_set(state) and contest.is_led(state))
  claim ranks_higher(sheet, style, defender, challenger, state)
    == (contest.is_set(state) and not contest.is_led(state))

  if winner(contest.challenger, state) is some(a) and winner(contest.defender, state) is some(b) {
    winner_is_highest(sheet, style, challenger, contest.challenger, state, a)
    winner_is_highest(sheet, style, defender, contest.defender, state, b)
    cascade.priority_outranks(sheet, style, challenger, a, defender, b)
    cascade.priority_outranks(sheet, style, defender, b, challenger, a)
    prove contest.is_led(state) == is_above(a, b)
    prove meaning.wins(sheet, style, challenger, state, a.rule, a.slot)
      and meaning.wins(sheet, style, defender, state, b.rule, b.slot)
  }
}
