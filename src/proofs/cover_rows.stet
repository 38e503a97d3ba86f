// Why `cover_rows` covers each of its parts, and nothing that has another label.
part of cover

spec fn Problems.uses_only(self, lanes: Lanes) -> Bool {
  every w in 0..8 {
    lanes.has(w) or every slot in 0..8 { @must[w][slot] == 0 }
  }
}

spec fn Problems.has_same(self, before: Problems, slot: Lane) -> Bool {
  @cubes[slot] == before.cubes[slot] and every w in 0..8 {
    @must[w][slot] == before.must[w][slot] and @may[w][slot] == before.may[w][slot]
  }
}

spec fn Problems.is_set(
  self,
  slot: Lane,
  w: Lane,
  words: [Labels],
  lanes: Lanes,
  at: Size,
  left: Row,
  label: u8,
) -> Bool {
  @must[w][slot] == @may[w][slot] & left[w] and is_may(@may[w][slot], w, words, lanes, at, label)
}

spec fn is_may(may: u64, w: Lane, words: [Labels], lanes: Lanes, at: Size, label: u8) -> Bool {
  every place in 64 * w..64 * w + 64 {
    has_bit(may, place % 64)
      == (label_at(words, lanes, at, place) == label
        or label_at(words, lanes, at, place) == forbidden)
  }
}

// The slot's problem is the part's, and lets it match only one label.
spec fn Problems.poses(self, slot: Lane, words: [Labels], lanes: Lanes, part: Part) -> Bool {
  label = label_of(@cubes[slot])
  @is_solvable(slot)
    and is_real(label)
    and @cubes[slot] == part.terms | (u64(label) << 56)
    and every w in 0..8 {
      not lanes.has(w) or is_may(@may[w][slot], w, words, lanes, part.at, label)
    }
}

spec fn is_wanted(words: [Labels], lanes: Lanes, at: Size, left: Row) -> Bool {
  opaque
  (any place in 0..512 { row.has(left, place) }) and every place in 0..512 {
    not row.has(left, place) or is_real(label_at(words, lanes, at, place))
  }
}

spec fn is_posable(goal: Goal, words: [Labels], lanes: Lanes, part: Part, left: Row) -> Bool {
  is_plain(part.terms)
    and is_view(goal, words, lanes, part, 1)
    and is_wanted(words, lanes, part.at, left)
}

// The cube is sound, and matches the stamp's places in every row that has these terms.
spec fn is_answer(goal: Goal, terms: Cube, cube: Cube, stamp: Stamp) -> Bool {
  opaque
  is_sound(goal, cube)
    and (every r: RowNumber { reaches(cube, r) == reaches(terms, r) })
    and every place in 0..512 { stamp.has(place) == matches_place(cube, place) }
}

proof fn labeling_keeps_terms(terms: Cube, label: u8) {
  require is_plain(terms)
  claim label_of(terms | (u64(label) << 56)) == label
    and (terms | (u64(label) << 56)) & row_terms == 0
}

proof fn set_poses(
  before: Problems,
  after: Problems,
  slot: Lane,
  words: [Labels],
  lanes: Lanes,
  part: Part,
  left: Row,
  label: u8,
) {
  require before.uses_only(lanes), is_plain(part.terms), is_wanted(words, lanes, part.at, left)
  require any place in 0..512 {
    row.has(left, place) and label_at(words, lanes, part.at, place) == label
  }

  require every w in 0..8 {
    not lanes.has(w) or before.is_set(slot, w, words, lanes, part.at, left, label)
  }

  require after.must == before.must,
    after.may == before.may,
    after.cubes[slot] == part.terms | (u64(label) << 56)
  claim after.poses(slot, words, lanes, part)

  labeling_keeps_terms(part.terms, label)
}

proof fn counting_keeps_terms(terms: Cube, label: u8, cube: Cube) {
  require is_plain(terms), cube & ~row_terms == terms | (u64(label) << 56)
  claim label_of(counted(cube)) == label
  claim every r: RowNumber { reaches(counted(cube), r) == reaches(terms, r) } by {
    prove (counted(cube) >> 9) & u64(r) == (counted(cube) >> 9) & 0x7fff & u64(r) by bits
    prove (terms >> 9) & u64(r) == (terms >> 9) & 0x7fff & u64(r) by bits
  }

  claim every place in 0..512 {
    matches_place(counted(cube), place) == matches_place(cube, place)
  } by {
    same_row_terms(cube, u64((cube & 0xffff_ffff_ffff).count_ones()), place)
  }

  same_higher_terms(terms, label, cube, u64((cube & 0xffff_ffff_ffff).count_ones()))
}

proof fn same_higher_terms(terms: Cube, label: u8, cube: Cube, count: u64) {
  require terms >> 56 == 0, count <= 64, cube & ~row_terms == terms | (u64(label) << 56)

  spec whole = cube | (count << 48)
  claim whole >> 56 == u64(label) by bits
  claim (whole >> 33) & 0x7fff == (terms >> 33) & 0x7fff by bits
  claim (whole >> 9) & 0x7fff == (terms >> 9) & 0x7fff by bits
}

proof fn same_row_terms(cube: Cube, count: u64, place: Place) {
  require count <= 64
  claim matches_place(cube | (count << 48), place) == matches_place(cube, place) by bits
}

proof fn solution_is_answer(
  goal: Goal,
  words: [Labels],
  lanes: Lanes,
  problems: Problems,
  found: Answers,
  slot: Lane,
  part: Part,
) {
  require is_plain(part.terms),
    is_view(goal, words, lanes, part, 1),
    problems.poses(slot, words, lanes, part)
  require found.is_stamped(slot, problems.cubes[slot])
  require every place in 0..512 {
    not found.has(slot, place) or has_bit(problems.may[place / 64][slot], place % 64)
  }

  claim is_answer(goal, part.terms, counted(found.cubes[slot]), found.stamp(slot))

  cube = counted(found.cubes[slot])
  label = label_of(problems.cubes[slot])
  unfold is_stamp_of(found.cubes[slot], found.lanes[slot], found.bits[slot], problems.cubes[slot])
  counting_keeps_terms(part.terms, label, found.cubes[slot])
  prove every place in 0..512 {
    if found.has(slot, place) {
      label_at(words, lanes, part.at, place) == label
        or label_at(words, lanes, part.at, place) == forbidden
    }
  }

  prove is_sound(goal, cube)
}

// A pass has kept the first `unfinished` parts, and has yet to try those from `next` to `count`.
spec data Queue { unfinished: Int, next: Int, count: Int }

spec fn Queue.has(self, k: Int) -> Bool { k < @unfinished or @next <= k < @count }

spec data Work { parts: List<Part>, left: List<Row>, states: List<Row>, cubes: List<Cube> }

// The cubes cover what has been put in each part's row.
spec fn are_marked(cubes: [Cube], first_states: [Row], states: [Row], first_parts: [Part]) -> Bool {
  opaque
  changes_only(first_states, states, first_parts, 1, states.size)
    and every part in first_parts { covers(cubes, states, part, 1) }
}

spec fn are_pending(
  words: [Labels],
  lanes: Lanes,
  first_parts: [Part],
  parts: [Part],
  left: [Row],
  queue: Queue,
) -> Bool {
  opaque
  left.size == parts.size and every k in 0..parts.size {
    not queue.has(k)
      or (first_parts.has(parts[k]) and is_wanted(words, lanes, parts[k].at, left[k]))
  }
}

spec fn covers_place(cubes: [Cube], terms: Cube, place: Place) -> Bool {
  every r: RowNumber { not reaches(terms, r) or is_covered(cubes, r, place) }
}

spec fn is_queued(parts: [Part], left: [Row], queue: Queue, part: Part, place: Place) -> Bool {
  any k in 0..parts.size { queue.has(k) and parts[k] == part and has(left, k, place) }
}

// Each state that a part had is covered, or is still in the queue.
spec fn are_owed(
  cubes: [Cube],
  first_states: [Row],
  first_parts: [Part],
  parts: [Part],
  left: [Row],
  queue: Queue,
) -> Bool {
  opaque
  every part in first_parts {
    every place in 0..512 {
      not has(first_states, part.at, place)
        or covers_place(cubes, part.terms, place)
        or is_queued(parts, left, queue, part, place)
    }
  }
}

proof fn rows_start(
  goal: Goal,
  words: [Labels],
  lanes: Lanes,
  before: [Row],
  states: [Row],
  parts: [Part],
  left: [Row],
  cubes: [Cube],
) {
  require are_ready(goal, words, lanes, before, parts, 1),
    left.size == parts.size,
    states.size == before.size
  require every j in 0..parts.size {
    parts[j].at < states.size
      and left[j] == before[parts[j].at]
      and states[parts[j].at] == row.empty
  }

  require every at in 0..states.size {
    states[at] == before[at] or any j in 0..parts.size { parts[j].at == at }
  }

  spec queue = Queue { unfinished: 0, next: 0, count: parts.size }
  claim are_marked(cubes, before, states, parts)

  claim are_pending(words, lanes, parts, parts, left, queue)

  claim are_owed(cubes, before, parts, parts, left, queue)
}

proof fn batch_is_posable(
  goal: Goal,
  words: [Labels],
  lanes: Lanes,
  first_states: [Row],
  first_parts: [Part],
  parts: [Part],
  left: [Row],
  queue: Queue,
) {
  require are_ready(goal, words, lanes, first_states, first_parts, 1),
    are_pending(words, lanes, first_parts, parts, left, queue)
  require 0 <= queue.next, queue.count <= parts.size, left.size == parts.size
  claim every k in queue.next..queue.count { is_posable(goal, words, lanes, parts[k], left[k]) }
}

proof fn answer_is_taken(
  goal: Goal,
  words: [Labels],
  lanes: Lanes,
  first_states: [Row],
  first_parts: [Part],
  first_cubes: [Cube],
  before: Work,
  after: Work,
  queue: Queue,
  cube: Cube,
  stamp: Stamp,
) {
  require 0 <= queue.unfinished <= queue.next < queue.count <= before.parts.size,
    before.left.size == before.parts.size

  spec part = before.parts[queue.next]
  spec rest = stamp.outside(before.left[queue.next])

  require are_apart(first_parts, 1),
    are_sound(goal, before.cubes),
    extends(before.cubes, first_cubes)
  require are_marked(before.cubes, first_states, before.states, first_parts)
  require are_pending(words, lanes, first_parts, before.parts, before.left, queue)
  require are_owed(before.cubes, first_states, first_parts, before.parts, before.left, queue)
  require is_answer(goal, part.terms, cube, stamp), after.cubes == before.cubes + [cube]
  require part.at < before.states.size,
    after.states
      == before.states.with_item_at(part.at, union(before.states[part.at], stamp.inside(full)))
  require after.left == before.left.with_item_at(queue.unfinished, rest),
    after.parts == before.parts.with_item_at(queue.unfinished, part)

  spec next = Queue {
    unfinished: queue.unfinished + Int(has_any(rest)),
    next: queue.next + 1,
    count: queue.count,
  }

  claim are_sound(goal, after.cubes) and extends(after.cubes, first_cubes)
  claim are_marked(after.cubes, first_states, after.states, first_parts)
  claim are_pending(words, lanes, first_parts, after.parts, after.left, next)
  claim are_owed(after.cubes, first_states, first_parts, after.parts, after.left, next)

  stamp_is_marked(first_states, first_parts, before, after, part, stamp)
  rest_is_owed(first_states, first_parts, before, after, queue, stamp, rest)
}

proof fn stamp_is_marked(
  first_states: [Row],
  first_parts: [Part],
  before: Work,
  after: Work,
  part: Part,
  stamp: Stamp,
) {
  require are_apart(first_parts, 1), first_parts.has(part), extends(after.cubes, before.cubes)
  require are_marked(before.cubes, first_states, before.states, first_parts)
  require every place in 0..512 {
    not stamp.has(place) or covers_place(after.cubes, part.terms, place)
  }

  require part.at < before.states.size,
    after.states
      == before.states.with_item_at(part.at, union(before.states[part.at], stamp.inside(full)))
  claim are_marked(after.cubes, first_states, after.states, first_parts)
}

proof fn rest_is_owed(
  first_states: [Row],
  first_parts: [Part],
  before: Work,
  after: Work,
  queue: Queue,
  stamp: Stamp,
  rest: Row,
) {
  require 0 <= queue.unfinished <= queue.next < queue.count <= before.parts.size,
    before.left.size == before.parts.size

  spec part = before.parts[queue.next]

  require extends(after.cubes, before.cubes),
    are_owed(before.cubes, first_states, first_parts, before.parts, before.left, queue)
  require every place in 0..512 {
    not stamp.has(place) or covers_place(after.cubes, part.terms, place)
  }

  require every place in 0..512 {
    row.has(rest, place) == (row.has(before.left[queue.next], place) and not stamp.has(place))
  }

  require after.left == before.left.with_item_at(queue.unfinished, rest),
    after.parts == before.parts.with_item_at(queue.unfinished, part)

  spec next = Queue {
    unfinished: queue.unfinished + Int(has_any(rest)),
    next: queue.next + 1,
    count: queue.count,
  }

  claim are_owed(after.cubes, first_states, first_parts, after.parts, after.left, next)
}
