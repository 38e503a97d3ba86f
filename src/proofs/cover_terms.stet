// The terms in which the cover's helpers make their claims. A state is named by a row and a place.
part of cover

type RowNumber = Int where 0 <= it < 1 << 15

// The labels that are being described.
spec data Goal { words: List<Labels>, lanes: Lanes, row_count: Int }

spec fn Goal.label(self, r: RowNumber, place: Place) -> u8 {
  opaque
  if r < @row_count { label_at(@words, @lanes, r, place) } else { forbidden }
}

spec fn reaches(cube: Cube, r: RowNumber) -> Bool {
  opaque
  (cube >> 33) & 0x7fff & ~u64(r) == 0 and (cube >> 9) & u64(r) == 0
}

// The cube matches no allowed state that has another label than its own.
spec fn is_sound(goal: Goal, cube: Cube) -> Bool {
  opaque
  is_real(label_of(cube)) and every r: RowNumber {
    every place in 0..512 {
      not (reaches(cube, r) and matches_place(cube, place))
        or goal.label(r, place) == label_of(cube)
        or goal.label(r, place) == forbidden
    }
  }
}

spec fn are_sound(goal: Goal, cubes: [Cube]) -> Bool {
  every cube in cubes { is_sound(goal, cube) }
}

spec fn is_covered(cubes: [Cube], r: RowNumber, place: Place) -> Bool {
  opaque
  any cube in cubes { reaches(cube, r) and matches_place(cube, place) }
}

spec fn extends(cubes: [Cube], before: [Cube]) -> Bool {
  every r: RowNumber {
    every place in 0..512 {
      not is_covered(before, r, place) or is_covered(cubes, r, place)
    }
  }
}

spec fn has(states: [Row], at: Int, place: Place) -> Bool {
  0 <= at < states.size and row.has(states[at], place)
}

// Which of a part's `size` rows stands for row r.
spec fn offset(r: RowNumber, size: Size) -> Int {
  opaque

  claim if size > 0 { 0 <= result < size }

  r & (size - 1)
}

// The terms have no label, and none of a row's own conditions.
spec fn is_plain(terms: Cube) -> Bool {
  opaque
  terms >> 56 == 0 and terms & row_terms == 0
}

// Where a part has a label, it's that of every allowed state that the place stands for.
spec fn is_view(goal: Goal, words: [Labels], lanes: Lanes, part: Part, size: Size) -> Bool {
  opaque
  is_plain(part.terms) and every r: RowNumber {
    every place in 0..512 {
      label = label_at(words, lanes, part.at + offset(r, size), place)
      not reaches(part.terms, r)
        or goal.label(r, place) == forbidden
        or label == unlabeled
        or label == goal.label(r, place)
    }
  }
}

// The part has a state to cover, and each that it has has a label.
spec fn has_work(words: [Labels], lanes: Lanes, states: [Row], part: Part, size: Size) -> Bool {
  opaque
  (any at in part.at..part.at + size {
    any place in 0..512 { has(states, at, place) }
  })
    and every at in part.at..part.at + size {
      every place in 0..512 {
        not has(states, at, place) or is_real(label_at(words, lanes, at, place))
      }
    }
}

spec fn are_apart(parts: [Part], size: Size) -> Bool {
  every j in 0..parts.size {
    every i in 0..j { parts[i].at + size <= parts[j].at }
  }
}

spec fn are_ready(
  goal: Goal,
  words: [Labels],
  lanes: Lanes,
  states: [Row],
  parts: [Part],
  size: Size,
) -> Bool {
  are_apart(parts, size) and every part in parts {
    is_view(goal, words, lanes, part, size) and has_work(words, lanes, states, part, size)
  }
}

// The cubes match every state that the part's rows stand for.
spec fn covers(cubes: [Cube], states: [Row], part: Part, size: Size) -> Bool {
  opaque
  every r: RowNumber {
    every place in 0..512 {
      not reaches(part.terms, r)
        or not has(states, part.at + offset(r, size), place)
        or is_covered(cubes, r, place)
    }
  }
}

// No row below `limit` has changed unless it's a part's.
spec fn changes_only(before: [Row], states: [Row], parts: [Part], size: Size, limit: Int) -> Bool {
  states.size == before.size and every at in 0..min(limit, states.size) {
    states[at] == before[at] or any part in parts { part.at <= at < part.at + size }
  }
}

// The cubes cover what each part had, and what it has now.
spec fn are_finished(
  cubes: [Cube],
  before: [Row],
  states: [Row],
  parts: [Part],
  size: Size,
  limit: Int,
) -> Bool {
  changes_only(before, states, parts, size, limit) and every part in parts {
    covers(cubes, before, part, size) and covers(cubes, states, part, size)
  }
}
