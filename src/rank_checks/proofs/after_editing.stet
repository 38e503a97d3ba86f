part of after_editing

spec fn is_before(a: Spot, b: Spot) -> Bool {
  a.rule < b.rule or (a.rule == b.rule and a.slot < b.slot)
}

spec fn is_in_order(list: [Spot]) -> Bool {
  every j in 0..list.size {
    every i in 0..j { is_before(list[i], list[j]) }
  }
}

spec fn has_spot(list: [Spot], rule: Int, slot: Int) -> Bool {
  any spot in list { spot.rule == rule and spot.slot == slot }
}

// There's a declaration there, and it's for this style.
spec fn is_for(sheet: Sheet, style: Int, spot: Spot) -> Bool {
  spot.rule < sheet.rules.size
    and spot.slot < sheet.rules[spot.rule].declarations.size
    and any own in sheet.rules[spot.rule].styles { own == style }
}

spec fn is_list_for(sheet: Sheet, style: Int, list: [Spot]) -> Bool {
  is_in_order(list) and every spot in list { is_for(sheet, style, spot) }
}

// The list has each of the style's declarations of rivals that comes before this place.
spec fn has_all_before(
  sheet: Sheet,
  rivals: Rivals,
  style: Int,
  list: [Spot],
  end: Int,
  last: Int,
) -> Bool {
  every rule in 0..sheet.rules.size {
    every slot in 0..sheet.rules[rule].declarations.size {
      property = sheet.rules[rule].declarations[slot].property
      not ((rule < end or (rule == end and slot < last))
          and rivals.has_property(property)
          and declares(sheet, style, property, rule, slot))
        or has_spot(list, rule, slot)
    }
  }
}

spec fn has_all_winners(sheet: Sheet, rivals: Rivals, style: Int, list: [Spot]) -> Bool {
  every rule in 0..sheet.rules.size {
    every slot in 0..sheet.rules[rule].declarations.size {
      property = sheet.rules[rule].declarations[slot].property
      not (meaning.wins_somewhere(sheet, rule, slot)
          and rivals.has_property(property)
          and declares(sheet, style, property, rule, slot))
        or has_spot(list, rule, slot)
    }
  }
}

// The two lists pair the declarations that matter before with all of those after.
spec fn are_paired(
  before: Sheet,
  after: Sheet,
  rivals: Rivals,
  style: Int,
  expected: [Spot],
  found: [Spot],
) -> Bool {
  is_list_for(before, style, expected)
    and is_list_for(after, style, found)
    and has_all_winners(before, rivals, style, expected)
    and has_all_before(after, rivals, style, found, after.rules.size, 0)
    and are_copies(before, expected, after, found)
}

proof fn copies_rank_alike(
  before: Sheet,
  after: Sheet,
  rivals: Rivals,
  style: Style,
  expected: [Spot],
  found: [Spot],
  i: Int,
  j: Int,
) {
  require are_paired(before, after, rivals, style, expected, found),
    0 <= i < expected.size,
    0 <= j < expected.size
  claim outranks(before, expected[i].rule, expected[i].slot, expected[j].rule, expected[j].slot)
    == outranks(after, found[i].rule, found[i].slot, found[j].rule, found[j].slot)

  // Copies have the same importance and terms, which leaves their places, and both lists are in
  // order.
  prove is_before(expected[j], expected[i]) == (j < i) and is_before(found[j], found[i]) == (j < i)
}

// The one declaration that wins is at this spot, or none wins.
spec fn is_only_winner(
  sheet: Sheet,
  style: Int,
  property: Int,
  state: State,
  list: [Spot],
  at: Int,
) -> Bool {
  every rule: Int {
    every slot: Int {
      wins(sheet, style, property, state, rule, slot)
        == (0 <= at < list.size and list[at].rule == rule and list[at].slot == slot)
    }
  }
}

spec fn winner_in(survey: Survey, style: Int, property: Int, state: State, list: [Spot]) -> Int {
  entry = cascade.winner(survey.ranked.stack_at(style, property), state) else return -1
  list.find_where(spot => spot.rule == entry.rule and spot.slot == entry.slot) else -1
}

proof fn copy_of_winner_wins(
  survey: Survey,
  after: Sheet,
  rivals: Rivals,
  style: Style,
  expected: [Spot],
  found: [Spot],
  property: Property,
  state: State,
) {
  spec before = survey.sheet
  spec at = winner_in(survey, style, property, state, expected)

  require are_paired(before, after, rivals, style, expected, found),
    rivals.has_property(property),
    is_allowed(before, state)

  claim is_only_winner(before, style, property, state, expected, at)
  claim is_only_winner(after, style, property, state, found, at)

  stack = survey.ranked.stack_at(style, property)
  cascade.first_match_is_winner(before, style, property, stack, state)
  if cascade.winner(stack, state) is some(entry) {
    prove wins(before, style, property, state, entry.rule, entry.slot)
    prove meaning.wins_somewhere(before, entry.rule, entry.slot)
    prove has_spot(expected, entry.rule, entry.slot)
    prove 0 <= at < expected.size
      and expected[at].rule == entry.rule
      and expected[at].slot == entry.slot
    prove every other in 0..found.size {
      if declares(after, style, property, found[other].rule, found[other].slot)
          and after.rules[found[other].rule].selector.matches(state) {
        not outranks(after, found[other].rule, found[other].slot, found[at].rule, found[at].slot)
      }
    } by {
      copies_rank_alike(before, after, rivals, style, expected, found, other, at)
      prove if declares(after, style, property, found[other].rule, found[other].slot) {
        declares(before, style, property, expected[other].rule, expected[other].slot)
      }
    }

    prove wins(after, style, property, state, found[at].rule, found[at].slot)
    prove every rule: Int {
      every slot: Int {
        if wins(after, style, property, state, rule, slot) {
          rule == found[at].rule and slot == found[at].slot
        }
      }
    } by {
      prove not outranks(after, rule, slot, found[at].rule, found[at].slot)
        and not outranks(after, found[at].rule, found[at].slot, rule, slot)
    }
  } else {
    prove every other in 0..found.size {
      not (declares(after, style, property, found[other].rule, found[other].slot)
        and after.rules[found[other].rule].selector.matches(state))
    } by {
      prove if declares(after, style, property, found[other].rule, found[other].slot) {
        declares(before, style, property, expected[other].rule, expected[other].slot)
      }
    }
  }
}

proof fn winners_decide(
  sheet: Sheet,
  style: Style,
  a: Property,
  b: Property,
  state: State,
  list: [Spot],
  i: Int,
  j: Int,
) {
  require is_only_winner(sheet, style, a, state, list, i),
    is_only_winner(sheet, style, b, state, list, j)
  claim ranks_higher(sheet, style, a, b, state)
    == (0 <= i < list.size
      and 0 <= j < list.size
      and outranks(sheet, list[i].rule, list[i].slot, list[j].rule, list[j].slot))
}

proof fn pairing_keeps_ranks(
  survey: Survey,
  after: Sheet,
  rivals: Rivals,
  style: Style,
  expected: [Spot],
  found: [Spot],
) {
  spec before = survey.sheet

  require are_paired(before, after, rivals, style, expected, found),
    rivals.has_all_of(before.properties)

  claim ranks_alike(before, after, style)

  prove every a: Property {
    every b: Property {
      every state: State {
        if meaning.are_rivals(before.properties, a, b) and is_allowed(before, state) {
          ranks_higher(before, style, a, b, state) == ranks_higher(after, style, a, b, state)
        }
      }
    }
  } by {
    i = winner_in(survey, style, a, state, expected)
    j = winner_in(survey, style, b, state, expected)
    copy_of_winner_wins(survey, after, rivals, style, expected, found, a, state)
    copy_of_winner_wins(survey, after, rivals, style, expected, found, b, state)
    winners_decide(before, style, a, b, state, expected, i, j)
    winners_decide(after, style, a, b, state, found, i, j)
    if 0 <= i < expected.size and 0 <= j < expected.size {
      copies_rank_alike(before, after, rivals, style, expected, found, i, j)
    }
  }
}
