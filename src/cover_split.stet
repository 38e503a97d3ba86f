// Splits parts of more than one row on their highest condition, and merges their halves.
part of cover

// `deferred` has a pair of rows for each row of a half. This sets the first to the places at which
// the two halves have different labels.
simd fn find_clashes(
  parts: [Part],
  half: Size,
  lanes: Lanes,
  words: [Labels],
  edit deferred: [Row],
) {
  claim every j, part in parts {
    every i in 0..half {
      has_clashes(words, lanes, part.at + i, half, deferred, 2 * (nth(j, half) + i))
    }
  }

  var next = 0
  for done, part in parts {
    invariant every j in 0..done {
      every i in 0..half {
        has_clashes(words, lanes, parts[j].at + i, half, deferred, 2 * (nth(j, half) + i))
      }
    }

    for at in 0..half {
      invariant next == 2 * (nth(done, half) + at)
      invariant every j in 0..done {
        every i in 0..half {
          has_clashes(words, lanes, parts[j].at + i, half, deferred, 2 * (nth(j, half) + i))
        }
      }

      find_row_clashes(words, lanes, part.at + at, half, edit deferred[next])
      next += 2
    }
  }
}

inline fn find_row_clashes(words: [Labels], lanes: Lanes, at: Size, half: Size, edit clashes: Row) {
  claim are_clashes(words, lanes, at, half, clashes)

  (off, on) = (words_at(words, lanes, at), words_at(words, lanes, at + half))
  for k, lane in lanes {
    invariant every place in 0..512 {
      if lanes.find(place / 64) is some(j)
          and j < k
          and clash(label_at(words, lanes, at, place), label_at(words, lanes, at + half, place)) {
        row.has(clashes, place)
      }
    }

    clashes[lane] = masks.bitmask_x64(b => clash(off[k][b], on[k][b]))
  }
}

// A state that isn't allowed goes along with any label.
inline fn clash(off: u8, on: u8) -> Bool { (off != on) & (max(off, on) != forbidden) }

inline fn merged_label(off: u8, on: u8) -> u8 {
  if clash(off, on) { unlabeled } else { min(off, on) }
}

inline fn Part.off_half(self, half: Size) -> Part {
  Part { at: @at, terms: @terms | off_term(row_conditions + half.trailing_zeros()) }
}

inline fn Part.on_half(self, half: Size) -> Part {
  Part { at: @at + half, terms: @terms | on_term(row_conditions + half.trailing_zeros()) }
}

// Moves the states that don't clash to `deferred`, and lists the halves that have any left.
simd fn split(
  parts: [Part],
  half: Size,
  edit states: [Row],
  edit deferred: [Row],
  edit halves: [Part],
) -> Size {
  proved require is_size(half), is_size(2 * half), are_apart(parts, 2 * half)
  claim result <= halves.size and changes_only(old states, states, parts, 2 * half, states.size)
  claim every j, part in parts {
    is_split(old states, states, old deferred, deferred, part.at, half, nth(j, half))
  }

  claim are_halves(states, parts, halves[..result], half)

  var next = 0, count = 0
  for done, part in parts {
    invariant next == nth(done, half) and 0 <= count <= halves.size

    spec before = Work { parts: halves[..count], left: deferred, states, cubes: [] }
    (has_off, has_on) = split_part(part.at, half, edit states, edit deferred, next)

    // An empty half is overwritten, since a branch here couldn't be predicted.
    halves[count] = part.off_half(half)
    count += Int(has_off)
    halves[count] = part.on_half(half)
    count += Int(has_on)
    next += half
    proof one_more_is_split(
      old states,
      before.states,
      states,
      old deferred,
      before.left,
      deferred,
      parts,
      done,
      half,
    )
    proof two_more_halves(before.states, states, parts, done, before.parts, halves[..count], half)
  }

  count
}

// Returns whether each half has any states left. The part's pairs of deferred rows start at
// `first`.
inline fn split_part(
  start: Size,
  half: Size,
  edit states: [Row],
  edit deferred: [Row],
  first: Size,
) -> (Bool, Bool) {
  claim is_split(old states, states, old deferred, deferred, start, half, first)
  claim every at in 0..states.size {
    start <= at < start + 2 * half or states[at] == (old states)[at]
  }

  claim every d in 0..deferred.size {
    2 * first <= d < 2 * (first + half) or deferred[d] == (old deferred)[d]
  }

  claim result.0 == has_some(states, start, half)
    and result.1 == has_some(states, start + half, half)

  var any_off = row.empty, any_on = row.empty
  for i in 0..half {
    invariant every at in 0..states.size {
      start <= at < start + i
        or start + half <= at < start + half + i
        or states[at] == (old states)[at]
    }

    invariant every d in 0..deferred.size {
      2 * first <= d < 2 * (first + i) or deferred[d] == (old deferred)[d]
    }

    invariant every done in 0..i {
      is_row_split(
        old states,
        states,
        old deferred,
        deferred,
        start + done,
        half,
        2 * (first + done),
      )
    }

    invariant every place in 0..512 {
      row.has(any_off, place) == any at in start..start + i { has(states, at, place) }
    }

    invariant every place in 0..512 {
      row.has(any_on, place) == any at in start + half..start + half + i { has(states, at, place) }
    }

    (at, next) = (start + i, 2 * (first + i))
    var clashes = deferred[next], off = states[at], on = states[at + half]
    deferred[next] = without(off, clashes)
    deferred[next + 1] = without(on, clashes)
    off = common(off, clashes)
    on = common(on, clashes)
    states[at] = off
    states[at + half] = on
    any_off = union(any_off, off)
    any_on = union(any_on, on)
  }

  (has_any(any_off), has_any(any_on))
}

// Moves to the front the parts that have deferred states still to cover, and returns how many there
// are. Stacks those states from `free_row` on, with their halves merged.
simd fn keep_unfinished(
  edit parts: [Part],
  half: Size,
  deferred: [Row],
  edit states: [Row],
  free_row: Size,
) -> Size {
  proved require is_size(half), are_below(parts, 2 * half, free_row)
  claim result <= parts.size and are_same_below(old states, states, free_row)
  claim are_kept(old states, states, deferred, old parts, parts[..result], half, free_row)

  var count = 0
  for k in 0..parts.size {
    // Of the parts so far, those that have something left are at the front.
    invariant 0 <= count <= k
      and are_kept(old states, states, deferred, (old parts)[..k], parts[..count], half, free_row)

    spec before = Work { parts: parts[..count], left: [], states, cubes: [] }
    part = parts[k]

    is_unfinished =
      stack_rest(part.at, half, deferred, k * half, edit states, free_row + count * half)
    parts[count] = part
    count += Int(is_unfinished)
    proof one_more_is_kept(
      old states,
      before.states,
      states,
      deferred,
      old parts,
      k,
      before.parts,
      parts[..count],
      half,
      free_row,
    )
  }

  count
}

// Puts a part's deferred states that aren't covered yet at row `to`, and returns whether it has
// any.
inline fn stack_rest(
  start: Size,
  half: Size,
  deferred: [Row],
  first: Size,
  edit states: [Row],
  to: Size,
) -> Bool {
  proved require start + 2 * half <= to
  claim are_same_below(old states, states, to) and result == has_some(states, to, half)
  claim is_rest(old states, states, deferred, start, half, first, to)

  var any = row.empty
  for i in 0..half {
    invariant every done in 0..i {
      every place in 0..512 {
        has(states, to + done, place)
          == is_left(old states, deferred, start + done, half, 2 * (first + done), place)
      }
    }

    invariant every place in 0..512 {
      row.has(any, place) == any at in to..to + i { has(states, at, place) }
    }

    (at, next) = (start + i, 2 * (first + i))
    rest =
      union(without(deferred[next], states[at]), without(deferred[next + 1], states[at + half]))
    states[to + i] = rest
    any = union(any, rest)
  }

  has_any(any)
}

// Lists a merged part for each of these, and stacks their labels from `free_row` on.
inline fn stack_halves(
  parts: [Part],
  half: Size,
  lanes: Lanes,
  edit words: [Labels],
  free_row: Size,
  edit merged: [Part],
) {
  proved require are_below(parts, 2 * half, free_row)
  claim parts.size <= merged.size and are_merged(parts, merged[..parts.size], half, free_row)
  claim have_same_labels(old words, words, lanes, free_row)
  claim every k, part in parts {
    has_merged_labels(old words, words, lanes, part.at, half, free_row + nth(k, half))
  }

  for done, part in parts {
    invariant have_same_labels(old words, words, lanes, free_row)
    invariant every k in 0..done {
      has_merged_labels(old words, words, lanes, parts[k].at, half, free_row + nth(k, half))
    }

    merged[done] = Part { at: free_row + done * half, terms: part.terms }
    merge_labels(edit words, lanes, part.at, half, free_row + done * half)
  }
}

inline fn merge_labels(edit words: [Labels], lanes: Lanes, from: Size, half: Size, to: Size) {
  proved require from + 2 * half <= to
  claim have_same_labels(old words, words, lanes, to)
    and has_merged_labels(old words, words, lanes, from, half, to)

  (source, width, target) = (from * lanes.size, half * lanes.size, to * lanes.size)
  for at in 0..width {
    off = words[source + at]
    on = words[source + width + at]
    words[target + at] = labels_of(b => merged_label(off[b], on[b]))
  }

  proof merging_words_merges_rows(old words, words, lanes, from, half, to)
}

// Adds what the merged parts covered, from `free_row` on, to both halves of these.
inline fn add_to_halves(parts: [Part], half: Size, edit states: [Row], free_row: Size) {
  proved require are_below(parts, 2 * half, free_row)
  claim changes_only(old states, states, parts, 2 * half, states.size)
  claim are_added(old states, states, parts, half, free_row, parts.size)

  for k, part in parts { add_to_part(part.at, half, edit states, free_row + k * half) }
}

inline fn add_to_part(start: Size, half: Size, edit states: [Row], from: Size) {
  proved require start + 2 * half <= from
  claim every at in 0..states.size {
    start <= at < start + 2 * half or states[at] == (old states)[at]
  }

  claim every at in start..start + 2 * half {
    every place in 0..512 {
      not has(states, at, place)
        or has(old states, at, place)
        or has(old states, from + folded(at - start, half), place)
    }
  }

  for i in 0..half {
    covered = states[from + i]
    states[start + i] = union(states[start + i], covered)
    states[start + half + i] = union(states[start + half + i], covered)
  }
}
