// Why covering a part's clashes, and then its merged halves, covers the part.
part of cover

spec fn Cover.goal(self) -> Goal {
  Goal { words: @labels, lanes: @lanes, row_count: @row_count }
}

spec fn Cover.is_ready(self, goal: Goal, frame: Frame) -> Bool {
  frame.start <= frame.end <= @parts.size
    and is_size(frame.size)
    and are_below(@parts[frame.start..frame.end], frame.size, frame.free_row)
    and are_ready(goal, @labels, @lanes, @states, @parts[frame.start..frame.end], frame.size)
}

// What the frames below this one have on the stacks is as it was.
spec fn Cover.keeps_stacks(self, before: Cover, frame: Frame) -> Bool {
  @lanes == before.lanes
    and @row_count == before.row_count
    and @parts.size == before.parts.size
    and @deferred.size >= before.deferred.size
    and have_same_labels(before.labels, @labels, @lanes, frame.free_row)
    and (every k in 0..min(frame.start, @parts.size) { @parts[k] == before.parts[k] })
    and every d in 0..min(frame.free_deferred, before.deferred.size) {
      @deferred[d] == before.deferred[d]
    }
}

spec fn have_same_labels(before: [Labels], words: [Labels], lanes: Lanes, limit: Int) -> Bool {
  every at in 0..limit {
    every place in 0..512 {
      label_at(words, lanes, at, place) == label_at(before, lanes, at, place)
    }
  }
}

spec fn are_same_below(before: [Row], states: [Row], limit: Int) -> Bool {
  states.size == before.size and every at in 0..min(limit, states.size) { states[at] == before[at] }
}

spec fn are_below(parts: [Part], size: Size, limit: Int) -> Bool {
  are_apart(parts, size) and every part in parts { part.at + size <= limit }
}

spec fn are_views(goal: Goal, words: [Labels], lanes: Lanes, parts: [Part], size: Size) -> Bool {
  every part in parts { is_view(goal, words, lanes, part, size) }
}

spec fn has_some(states: [Row], start: Int, size: Int) -> Bool {
  any at in start..start + size {
    any place in 0..512 { has(states, at, place) }
  }
}

// Where the kth of some runs of `half` rows starts.
spec fn nth(k: Int, half: Size) -> Int {
  opaque

  claim k != 0 or result == 0
  claim k < 0 or result >= 0

  k * half
}

proof fn runs_are_apart(j: Int, k: Int, half: Size) {
  about nth(j, half), nth(k, half)
  claim j >= k or nth(j, half) + half <= nth(k, half)
  claim j + 1 != k or nth(j, half) + half == nth(k, half)
}

// Which row of a half stands for this row of the whole.
spec fn folded(at: Int, half: Int) -> Int {
  if at < half { at } else { at - half }
}

// A row of a part is in the half whose terms reach it.
proof fn row_is_in_a_half(part: Part, half: Size, r: RowNumber) {
  require is_size(half), is_size(2 * half), part.at + half <= 1 << 56
  claim offset(r, half) == folded(offset(r, 2 * half), half)
  claim reaches(part.off_half(half).terms, r)
    == (reaches(part.terms, r) and offset(r, 2 * half) < half)
  claim reaches(part.on_half(half).terms, r)
    == (reaches(part.terms, r) and offset(r, 2 * half) >= half)

  c = half.trailing_zeros()
  offset_has_bit(r, c)
  term_narrows_rows(part.terms, r, c)
}

proof fn offset_has_bit(r: RowNumber, c: Int) {
  require 0 <= c < 15
  claim offset(r, 2 * (1 << c)) == offset(r, 1 << c) + if has_bit(u64(r), c) { 1 << c } else { 0 }
}

proof fn term_narrows_rows(terms: Cube, r: RowNumber, c: Int) {
  require 0 <= c < 15
  claim reaches(terms | off_term(9 + c), r)
    == (reaches(terms, r) and not has_bit(u64(r), c)) by bits
  claim reaches(terms | on_term(9 + c), r) == (reaches(terms, r) and has_bit(u64(r), c)) by bits
  claim not is_plain(terms)
    or (is_plain(terms | off_term(9 + c)) and is_plain(terms | on_term(9 + c))) by bits
}

spec fn merged_at(words: [Labels], lanes: Lanes, at: Int, half: Int, place: Place) -> u8 {
  merged_label(label_at(words, lanes, at, place), label_at(words, lanes, at + half, place))
}

spec fn are_clashes(words: [Labels], lanes: Lanes, at: Int, half: Int, clashes: Row) -> Bool {
  opaque
  every place in 0..512 {
    row.has(clashes, place)
      or not clash(label_at(words, lanes, at, place), label_at(words, lanes, at + half, place))
  }
}

spec fn has_clashes(
  words: [Labels],
  lanes: Lanes,
  at: Int,
  half: Int,
  deferred: [Row],
  d: Int,
) -> Bool {
  0 <= d < deferred.size and are_clashes(words, lanes, at, half, deferred[d])
}

// Rows `at` and `at + half` have kept the places that `clashes[d]` has, and deferred the others.
spec fn is_row_split(
  before: [Row],
  states: [Row],
  clashes: [Row],
  deferred: [Row],
  at: Int,
  half: Int,
  d: Int,
) -> Bool {
  every place in 0..512 {
    is_clash = has(clashes, d, place)
    has(states, at, place) == (has(before, at, place) and is_clash)
      and has(states, at + half, place) == (has(before, at + half, place) and is_clash)
      and has(deferred, d, place) == (has(before, at, place) and not is_clash)
      and has(deferred, d + 1, place) == (has(before, at + half, place) and not is_clash)
  }
}

spec fn is_split(
  before: [Row],
  states: [Row],
  clashes: [Row],
  deferred: [Row],
  start: Int,
  half: Int,
  first: Int,
) -> Bool {
  every i in 0..half {
    is_row_split(before, states, clashes, deferred, start + i, half, 2 * (first + i))
  }
}

proof fn one_more_is_split(
  first_states: [Row],
  before: [Row],
  states: [Row],
  clashes: [Row],
  deferred_before: [Row],
  deferred: [Row],
  parts: [Part],
  done: Size,
  half: Size,
) {
  require done < parts.size,
    are_apart(parts, 2 * half),
    states.size == before.size,
    deferred.size == clashes.size,
    deferred_before.size == clashes.size

  spec start = parts[done].at
  spec first = nth(done, half)

  require changes_only(first_states, before, parts[..done], 2 * half, before.size)
  require every d in 2 * first..clashes.size { deferred_before[d] == clashes[d] }
  require every j in 0..done {
    is_split(first_states, before, clashes, deferred_before, parts[j].at, half, nth(j, half))
  }

  require is_split(before, states, deferred_before, deferred, start, half, first)
  require every at in 0..states.size { start <= at < start + 2 * half or states[at] == before[at] }
  require every d in 0..deferred.size {
    2 * first <= d < 2 * (first + half) or deferred[d] == deferred_before[d]
  }

  claim changes_only(first_states, states, parts[..done + 1], 2 * half, states.size)
  claim every j in 0..done + 1 {
    is_split(first_states, states, clashes, deferred, parts[j].at, half, nth(j, half))
  }
}

// `other` is one half of the part.
spec fn is_half(part: Part, other: Part, half: Size, is_on: Bool) -> Bool {
  is_size(half)
    and is_size(2 * half)
    and if is_on {
      other.at == part.at + half
        and other.terms == part.terms | on_term(row_conditions + half.trailing_zeros())
    } else {
      other.at == part.at
        and other.terms == part.terms | off_term(row_conditions + half.trailing_zeros())
    }
}

// These are just those halves of the parts that have a state.
spec fn are_halves(states: [Row], parts: [Part], halves: [Part], half: Size) -> Bool {
  are_apart(halves, half)
    and (every other in halves {
      has_some(states, other.at, half) and any part in parts {
        is_half(part, other, half, false) or is_half(part, other, half, true)
      }
    })
    and every part in parts {
      (not has_some(states, part.at, half)
          or any other in halves { is_half(part, other, half, false) })
        and (not has_some(states, part.at + half, half)
          or any other in halves { is_half(part, other, half, true) })
    }
}

proof fn two_more_halves(
  before: [Row],
  states: [Row],
  parts: [Part],
  done: Size,
  listed: [Part],
  halves: [Part],
  half: Size,
) {
  require done < parts.size,
    are_apart(parts, 2 * half),
    is_size(half),
    is_size(2 * half),
    parts[done].at + half <= 1 << 56

  spec part = parts[done]

  require are_halves(before, parts[..done], listed, half), are_same_below(before, states, part.at)
  require halves
    == listed
      + (if has_some(states, part.at, half) { [part.off_half(half)] } else { [] })
      + (if has_some(states, part.at + half, half) { [part.on_half(half)] } else { [] })

  claim are_halves(states, parts[..done + 1], halves, half)

  prove every other in listed { other.at + half <= part.at }
}

// Each state that a part had is still there, or is deferred.
spec fn are_deferred(
  before: [Row],
  states: [Row],
  deferred: [Row],
  parts: [Part],
  half: Size,
) -> Bool {
  opaque
  every j, part in parts {
    every i in 0..half {
      every place in 0..512 {
        d = 2 * (nth(j, half) + i)
        (not has(before, part.at + i, place)
            or has(states, part.at + i, place)
            or has(deferred, d, place))
          and (not has(before, part.at + half + i, place)
            or has(states, part.at + half + i, place)
            or has(deferred, d + 1, place))
      }
    }
  }
}

// Each deferred state keeps a label when its part's halves are merged.
spec fn can_merge(
  words: [Labels],
  lanes: Lanes,
  deferred: [Row],
  parts: [Part],
  half: Size,
) -> Bool {
  opaque
  every j, part in parts {
    every i in 0..half {
      every place in 0..512 {
        d = 2 * (nth(j, half) + i)
        not (has(deferred, d, place) or has(deferred, d + 1, place))
          or is_real(merged_at(words, lanes, part.at + i, half, place))
      }
    }
  }
}

proof fn splitting_defers(
  goal: Goal,
  words: [Labels],
  lanes: Lanes,
  before: [Row],
  states: [Row],
  clashes: [Row],
  deferred: [Row],
  parts: [Part],
  half: Size,
) {
  require is_size(half), are_ready(goal, words, lanes, before, parts, 2 * half)
  require every j, part in parts {
    every i in 0..half {
      has_clashes(words, lanes, part.at + i, half, clashes, 2 * (nth(j, half) + i))
    }
  }

  require every j, part in parts {
    is_split(before, states, clashes, deferred, part.at, half, nth(j, half))
  }

  claim are_deferred(before, states, deferred, parts, half)

  claim can_merge(words, lanes, deferred, parts, half) by {
    prove every j, part in parts {
      every i in 0..half {
        every place in 0..512 {
          d = 2 * (nth(j, half) + i)
          not (has(deferred, d, place) or has(deferred, d + 1, place))
            or is_real(merged_at(words, lanes, part.at + i, half, place))
        }
      }
    }
  }
}

proof fn halves_are_ready(
  goal: Goal,
  words: [Labels],
  lanes: Lanes,
  before: [Row],
  states: [Row],
  clashes: [Row],
  deferred: [Row],
  parts: [Part],
  halves: [Part],
  half: Size,
  limit: Size,
) {
  require is_size(half),
    are_ready(goal, words, lanes, before, parts, 2 * half),
    are_below(parts, 2 * half, limit)
  require every j, part in parts {
    is_split(before, states, clashes, deferred, part.at, half, nth(j, half))
  }

  require are_halves(states, parts, halves, half)
  claim are_ready(goal, words, lanes, states, halves, half) and are_below(halves, half, limit)

  prove every j, part in parts {
    every other in halves {
      if is_half(part, other, half, false) or is_half(part, other, half, true) {
        is_view(goal, words, lanes, other, half) and has_work(words, lanes, states, other, half)
      }
    }
  } by {
    half_is_view(goal, words, lanes, part, other, half)
    prove every at in part.at..part.at + 2 * half {
      every place in 0..512 { not has(states, at, place) or has(before, at, place) }
    } by {
      i = folded(at - part.at, half)
      prove is_row_split(
        before,
        states,
        clashes,
        deferred,
        part.at + i,
        half,
        2 * (nth(j, half) + i),
      )
    }

    unfold has_work(words, lanes, before, part, 2 * half)
    unfold has_work(words, lanes, states, other, half)
  }
}

proof fn half_is_view(
  goal: Goal,
  words: [Labels],
  lanes: Lanes,
  part: Part,
  other: Part,
  half: Size,
) {
  require is_size(half),
    is_half(part, other, half, false) or is_half(part, other, half, true),
    is_view(goal, words, lanes, part, 2 * half),
    part.at + half <= 1 << 56
  claim is_view(goal, words, lanes, other, half)

  term_narrows_rows(part.terms, 0, half.trailing_zeros())
  prove every r: RowNumber {
    not reaches(other.terms, r)
      or (reaches(part.terms, r) and other.at + offset(r, half) == part.at + offset(r, 2 * half))
  } by {
    row_is_in_a_half(part, half, r)
  }
}

proof fn halves_finish_parts(
  cubes: [Cube],
  before: [Row],
  states: [Row],
  parts: [Part],
  halves: [Part],
  half: Size,
  limit: Size,
) {
  require is_size(half),
    is_size(2 * half),
    are_below(parts, 2 * half, limit),
    are_halves(before, parts, halves, half)
  require are_finished(cubes, before, states, halves, half, limit)
  claim are_finished(cubes, before, states, parts, 2 * half, limit)

  prove changes_only(before, states, parts, 2 * half, limit)
  prove every part in parts {
    every r: RowNumber {
      every place in 0..512 {
        if reaches(part.terms, r)
            and (has(before, part.at + offset(r, 2 * half), place)
              or has(states, part.at + offset(r, 2 * half), place)) {
          is_covered(cubes, r, place)
        }
      }
    }
  } by {
    at = part.at + offset(r, 2 * half)
    is_on = offset(r, 2 * half) >= half
    row_is_in_a_half(part, half, r)
    prove any other in halves { other.at <= at < other.at + half }

    if halves.first_where(other => other.at <= at < other.at + half) is some(other) {
      prove is_half(part, other, half, is_on)

      unfold covers(cubes, before, other, half)
    }
  }
}

// The place is deferred in one half, and hasn't been covered there.
spec fn is_left(states: [Row], deferred: [Row], at: Int, half: Int, d: Int, place: Place) -> Bool {
  (has(deferred, d, place) and not has(states, at, place))
    or (has(deferred, d + 1, place) and not has(states, at + half, place))
}

// The rows from `to` on have what's left of the part at `start`.
spec fn is_rest(
  before: [Row],
  states: [Row],
  deferred: [Row],
  start: Int,
  half: Int,
  first: Int,
  to: Int,
) -> Bool {
  every i in 0..half {
    every place in 0..512 {
      has(states, to + i, place)
        == is_left(before, deferred, start + i, half, 2 * (first + i), place)
    }
  }
}

spec fn has_no_rest(states: [Row], deferred: [Row], start: Int, half: Int, first: Int) -> Bool {
  every i in 0..half {
    every place in 0..512 {
      not is_left(states, deferred, start + i, half, 2 * (first + i), place)
    }
  }
}

spec fn is_stacked(
  before: [Row],
  states: [Row],
  deferred: [Row],
  start: Int,
  half: Size,
  j: Int,
  to: Int,
) -> Bool {
  opaque
  has_some(states, to, half) and is_rest(before, states, deferred, start, half, nth(j, half), to)
}

// These are just the parts that have something left, which is stacked from `free_row` on.
spec fn are_kept(
  before: [Row],
  states: [Row],
  deferred: [Row],
  parts: [Part],
  kept: [Part],
  half: Size,
  free_row: Size,
) -> Bool {
  half <= 1 << 15
    and are_below(kept, 2 * half, free_row)
    and (every k, own in kept {
      any j, part in parts {
        own == part
          and is_stacked(before, states, deferred, part.at, half, j, free_row + nth(k, half))
      }
    })
    and every j, part in parts {
      has_no_rest(before, deferred, part.at, half, nth(j, half)) or any k, own in kept {
        own == part
          and is_stacked(before, states, deferred, part.at, half, j, free_row + nth(k, half))
      }
    }
}

proof fn one_more_is_kept(
  first_states: [Row],
  before: [Row],
  states: [Row],
  deferred: [Row],
  parts: [Part],
  done: Size,
  listed: [Part],
  kept: [Part],
  half: Size,
  free_row: Size,
) {
  require done < parts.size, half <= 1 << 15, are_below(parts, 2 * half, free_row)

  spec part = parts[done]
  spec to = free_row + nth(listed.size, half)

  require are_kept(first_states, before, deferred, parts[..done], listed, half, free_row)
  require are_same_below(first_states, before, free_row), are_same_below(before, states, to)
  require is_rest(before, states, deferred, part.at, half, nth(done, half), to)
  require kept == if has_some(states, to, half) { listed + [part] } else { listed }

  claim are_kept(first_states, states, deferred, parts[..done + 1], kept, half, free_row)

  prove is_rest(first_states, states, deferred, part.at, half, nth(done, half), to)
  prove every k in 0..listed.size {
    every j in 0..done {
      if is_stacked(first_states, before, deferred, parts[j].at, half, j, free_row + nth(k, half)) {
        is_stacked(first_states, states, deferred, parts[j].at, half, j, free_row + nth(k, half))
      }
    }
  }
}

spec fn are_merged(kept: [Part], merged: [Part], half: Size, free_row: Size) -> Bool {
  merged.size == kept.size and every k in 0..kept.size {
    merged[k].at == free_row + nth(k, half) and merged[k].terms == kept[k].terms
  }
}

spec fn has_merged_labels(
  before: [Labels],
  words: [Labels],
  lanes: Lanes,
  from: Int,
  half: Int,
  to: Int,
) -> Bool {
  every i in 0..half {
    every place in 0..512 {
      label_at(words, lanes, to + i, place) == merged_at(before, lanes, from + i, half, place)
    }
  }
}

// The first `count` words from `target` on are merged, and those before them are as they were.
spec fn are_merged_words(
  before: [Labels],
  words: [Labels],
  source: Int,
  width: Int,
  target: Int,
  count: Int,
) -> Bool {
  0 <= source
    and 0 <= count <= width
    and source + 2 * width <= target
    and words.size == before.size
    and (count == 0 or target + count <= words.size)
    and (every at in 0..min(target, words.size) { words[at] == before[at] })
    and every at in 0..count {
      every b in 0..64 {
        words[target + at][b]
          == merged_label(before[source + at][b], before[source + width + at][b])
      }
    }
}

proof fn merging_words_merges_rows(
  before: [Labels],
  words: [Labels],
  lanes: Lanes,
  from: Size,
  half: Size,
  to: Size,
) {
  spec width = half * lanes.size

  require are_merged_words(before, words, from * lanes.size, width, to * lanes.size, width)

  claim every at in 0..to {
    every place in 0..512 {
      label_at(words, lanes, at, place) == label_at(before, lanes, at, place)
    }
  }

  claim every i in 0..half {
    every place in 0..512 {
      label_at(words, lanes, to + i, place) == merged_at(before, lanes, from + i, half, place)
    }
  }
}

proof fn merged_parts_are_ready(
  goal: Goal,
  before: [Labels],
  words: [Labels],
  lanes: Lanes,
  first_states: [Row],
  states: [Row],
  deferred: [Row],
  parts: [Part],
  kept: [Part],
  merged: [Part],
  half: Size,
  free_row: Size,
) {
  require is_size(half),
    is_size(2 * half),
    are_views(goal, before, lanes, parts, 2 * half),
    can_merge(before, lanes, deferred, parts, half)
  require are_kept(first_states, states, deferred, parts, kept, half, free_row),
    are_merged(kept, merged, half, free_row)
  require every k, part in kept {
    has_merged_labels(before, words, lanes, part.at, half, free_row + nth(k, half))
  }

  claim are_ready(goal, words, lanes, states, merged, half)
  claim every part in merged { part.at + half <= free_row + kept.size * half }

  prove every k, other in merged {
    every j, part in parts {
      if kept[k] == part
          and is_stacked(
            first_states,
            states,
            deferred,
            part.at,
            half,
            j,
            free_row + nth(k, half),
          ) {
        is_view(goal, words, lanes, other, half) and has_work(words, lanes, states, other, half)
      }
    }
  } by {
    merged_is_view(goal, before, words, lanes, part, other, half)
    unfold is_stacked(first_states, states, deferred, part.at, half, j, other.at)
    prove every at in other.at..other.at + half {
      every place in 0..512 {
        not has(states, at, place) or is_real(label_at(words, lanes, at, place))
      }
    }
  }
}

proof fn merged_is_view(
  goal: Goal,
  before: [Labels],
  words: [Labels],
  lanes: Lanes,
  part: Part,
  other: Part,
  half: Size,
) {
  require is_size(half),
    is_size(2 * half),
    is_view(goal, before, lanes, part, 2 * half),
    other.terms == part.terms,
    part.at + half <= 1 << 56
  require has_merged_labels(before, words, lanes, part.at, half, other.at)
  claim is_view(goal, words, lanes, other, half)

  prove every r: RowNumber {
    every place in 0..512 {
      label = label_at(words, lanes, other.at + offset(r, half), place)
      not reaches(other.terms, r)
        or goal.label(r, place) == forbidden
        or label == unlabeled
        or label == goal.label(r, place)
    }
  } by {
    row_is_in_a_half(part, half, r)
    prove label_at(words, lanes, other.at + offset(r, half), place)
      == merged_at(before, lanes, part.at + offset(r, half), half, place)
  }
}

// The cubes cover what's stacked for each part that was kept.
spec fn covers_stacked(
  cubes: [Cube],
  states: [Row],
  kept: [Part],
  half: Size,
  free_row: Size,
) -> Bool {
  every k, part in kept {
    every r: RowNumber {
      every place in 0..512 {
        not reaches(part.terms, r)
          or not has(states, free_row + nth(k, half) + offset(r, half), place)
          or is_covered(cubes, r, place)
      }
    }
  }
}

proof fn merged_parts_finish(
  cubes: [Cube],
  before: [Row],
  states: [Row],
  kept: [Part],
  merged: [Part],
  half: Size,
  free_row: Size,
) {
  require are_merged(kept, merged, half, free_row),
    are_finished(cubes, before, states, merged, half, free_row + kept.size * half)
  claim are_same_below(before, states, free_row)
  claim covers_stacked(cubes, before, kept, half, free_row)
    and covers_stacked(cubes, states, kept, half, free_row)
}

proof fn all_is_covered(
  first_cubes: [Cube],
  cubes: [Cube],
  first_states: [Row],
  split: [Row],
  covered: [Row],
  stacked: [Row],
  deferred: [Row],
  parts: [Part],
  kept: [Part],
  half: Size,
  free_row: Size,
) {
  require is_size(half),
    is_size(2 * half),
    are_below(parts, 2 * half, free_row),
    extends(cubes, first_cubes)
  require are_deferred(first_states, split, deferred, parts, half),
    are_finished(first_cubes, split, covered, parts, 2 * half, free_row)
  require are_kept(covered, stacked, deferred, parts, kept, half, free_row),
    covers_stacked(cubes, stacked, kept, half, free_row)
  claim every part in parts { covers(cubes, first_states, part, 2 * half) }

  prove every j, part in parts {
    every r: RowNumber {
      every place in 0..512 {
        if reaches(part.terms, r) and has(first_states, part.at + offset(r, 2 * half), place) {
          is_covered(cubes, r, place)
        }
      }
    }
  } by {
    i = offset(r, half)
    row_is_in_a_half(part, half, r)

    prove is_left(covered, deferred, part.at + i, half, 2 * (nth(j, half) + i), place)

    prove every k, own in kept {
      if own == part
          and is_stacked(covered, stacked, deferred, part.at, half, j, free_row + nth(k, half)) {
        is_covered(cubes, r, place)
      }
    }
  }
}

// Any state that's new in one of the first `count` parts is from the rows that are stacked for it.
spec fn are_added(
  before: [Row],
  states: [Row],
  parts: [Part],
  half: Size,
  free_row: Size,
  count: Int,
) -> Bool {
  every at in 0..states.size {
    every place in 0..512 {
      not has(states, at, place) or has(before, at, place) or any k in 0..min(count, parts.size) {
        parts[k].at <= at < parts[k].at + 2 * half
          and has(before, free_row + nth(k, half) + folded(at - parts[k].at, half), place)
      }
    }
  }
}

proof fn marks_are_covered(
  first_cubes: [Cube],
  cubes: [Cube],
  first_states: [Row],
  before: [Row],
  states: [Row],
  parts: [Part],
  kept: [Part],
  half: Size,
  free_row: Size,
) {
  require is_size(half),
    is_size(2 * half),
    are_below(parts, 2 * half, free_row),
    extends(cubes, first_cubes)
  require every part in parts { covers(first_cubes, first_states, part, 2 * half) }
  require every own in kept { parts.has(own) }
  require are_same_below(first_states, before, free_row),
    covers_stacked(cubes, before, kept, half, free_row)
  require are_added(before, states, kept, half, free_row, kept.size)
  claim every part in parts { covers(cubes, states, part, 2 * half) }

  prove every part in parts {
    every r: RowNumber {
      every place in 0..512 {
        if reaches(part.terms, r) and has(states, part.at + offset(r, 2 * half), place) {
          is_covered(cubes, r, place)
        }
      }
    }
  } by {
    at = part.at + offset(r, 2 * half)
    row_is_in_a_half(part, half, r)
    prove not has(before, at, place) by { unfold covers(first_cubes, first_states, part, 2 * half) }
    prove every own in kept { not (own.at <= at < own.at + 2 * half) or own == part }
  }
}

proof fn whole_reaches_every_row(r: RowNumber, size: Size) {
  require is_size(size)
  claim reaches(0, r) and is_plain(0) by bits
  claim r >= size or offset(r, size) == r
}

proof fn whole_is_ready(cover: Cover) {
  require cover.is_labeled(), any at in 0..cover.row_count { cover.states[at] != row.empty }

  spec whole = Part { at: 0, terms: 0 }
  claim is_view(cover.goal(), cover.labels, cover.lanes, whole, cover.row_count) by {
    whole_reaches_every_row(0, cover.row_count)
    prove every r: RowNumber {
      every place in 0..512 {
        cover.goal().label(r, place) == forbidden
          or label_at(cover.labels, cover.lanes, offset(r, cover.row_count), place)
            == cover.goal().label(r, place)
      }
    }
  }

  claim has_work(cover.labels, cover.lanes, cover.states, whole, cover.row_count) by {
    prove every at in 0..cover.row_count {
      cover.states[at] == row.empty or has_any(cover.states[at])
    }
  }
}

proof fn cube_matches_as_selector(cube: Cube, state: State) {
  require state < 1 << 24
  claim selector_of(cube).matches(state)
    == (reaches(cube, Int(state) / 512) and matches_place(cube, Int(state) % 512))

  on_matches_in_two_parts(cube, state)
  off_matches_in_two_parts(cube, state)
}

proof fn on_matches_in_two_parts(cube: Cube, state: State) {
  require state < 1 << 24
  claim (state & selector_of(cube).on == selector_of(cube).on)
    == ((cube >> 33) & 0x7fff & ~u64(Int(state) / 512) == 0
      and (cube >> 24) & 511 & ~u64(Int(state) % 512) == 0) by bits
}

proof fn off_matches_in_two_parts(cube: Cube, state: State) {
  require state < 1 << 24
  claim (state & selector_of(cube).off == 0)
    == ((cube >> 9) & u64(Int(state) / 512) == 0 and cube & u64(Int(state) % 512) == 0) by bits
}

proof fn whole_is_described(cover: Cover, cubes: [Cube]) {
  spec whole = Part { at: 0, terms: 0 }

  require cover.is_labeled(),
    are_sound(cover.goal(), cubes),
    covers(cubes, cover.states, whole, cover.row_count)

  claim every cube in cubes { cover.is_described_by(cube) } by {
    unfold is_sound(cover.goal(), cube)
    prove every state: State {
      if selector_of(cube).matches(state) and cover.label_in(state) != forbidden {
        cover.label_in(state) == label_of(cube)
      }
    } by {
      cube_matches_as_selector(cube, state)
    }
  }

  claim every state: State {
    if is_real(cover.label_in(state)) {
      any cube in cubes { selector_of(cube).matches(state) }
    }
  } by {
    prove is_covered(cubes, Int(state) / 512, Int(state) % 512)

    unfold is_covered(cubes, Int(state) / 512, Int(state) % 512)
  }
}
