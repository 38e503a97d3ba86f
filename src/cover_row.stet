// Covers parts of one row each.
//
// Minato and Morreale's cover is its first selector, followed by the cover of what that leaves. The
// first is found by one path down, with no recursion and no branch, so eight rows go side by side.
part of cover

// Eight problems, one in each lane of each row. Item w of `must` has word w of the states that each
// has to match, and `may` has those that it can.
data Problems { must: [Row; 8], may: [Row; 8], cubes: Row }

// Each problem's first selector, and its stamp.
data Answers { cubes: Row, bits: Row, lanes: Row }

// `left` is scratch space, with a row for each part.
simd fn cover_rows(
  edit parts: [Part],
  lanes: Lanes,
  words: [Labels],
  edit states: [Row],
  edit left: [Row],
  edit cubes: List<Cube>,
  goal: ProofOnly<Goal>,
) {
  require left.size == parts.size
  proved require are_ready(goal, words, lanes, states, parts, 1), are_sound(goal, cubes)
  claim are_sound(goal, cubes) and extends(cubes, old cubes)
  claim are_finished(cubes, old states, states, old parts, 1, states.size)

  for k, part in parts {
    invariant every j in 0..k {
      parts[j].at < states.size
        and left[j] == (old states)[parts[j].at]
        and states[parts[j].at] == row.empty
    }

    invariant every at in 0..states.size {
      states[at] == (old states)[at] or any j in 0..k { parts[j].at == at }
    }

    left[k] = replace(edit states[part.at], row.empty)
  }

  proof rows_start(goal, words, lanes, old states, states, parts, left, cubes)
  var problems = Problems { must: [row.empty; 8], may: [full; 8], cubes: row.empty }
  var count = parts.size
  while count > 0 {
    invariant count <= parts.size
      and problems.uses_only(lanes)
      and are_sound(goal, cubes)
      and extends(cubes, old cubes)
    invariant are_pending(words, lanes, old parts, parts, left, Queue {
      unfinished: 0,
      next: 0,
      count,
    })

    // Each state that a part had is covered by now, or is still in `left`.
    invariant are_owed(cubes, old states, old parts, parts, left, Queue {
      unfinished: 0,
      next: 0,
      count,
    })

    var unfinished = 0, start = 0
    while start < count {
      invariant 0 <= unfinished <= start <= count
        and problems.uses_only(lanes)
        and are_sound(goal, cubes)
        and extends(cubes, old cubes)
      invariant are_marked(cubes, old states, states, old parts)
      invariant are_pending(words, lanes, old parts, parts, left, Queue {
        unfinished,
        next: start,
        count,
      })

      invariant are_owed(cubes, old states, old parts, parts, left, Queue {
        unfinished,
        next: start,
        count,
      })

      slots = min(count - start, 8)
      proof batch_is_posable(goal, words, lanes, old states, old parts, parts, left, Queue {
        unfinished,
        next: start,
        count,
      })

      found = problems.answer(parts, left, start, slots, lanes, words, goal)
      spec batch = parts
      for slot in 0..slots {
        invariant 0 <= unfinished <= start + slot
          and are_sound(goal, cubes)
          and extends(cubes, old cubes)
        invariant every k in start + slot..count { parts[k] == batch[k] }
        invariant are_marked(cubes, old states, states, old parts)
        invariant are_pending(words, lanes, old parts, parts, left, Queue {
          unfinished,
          next: start + slot,
          count,
        })

        invariant are_owed(cubes, old states, old parts, parts, left, Queue {
          unfinished,
          next: start + slot,
          count,
        })

        spec before = Work { parts, left, states, cubes }
        part = parts[start + slot]
        stamp = found.stamp(slot)
        cube = counted(found.cubes[slot])
        cubes.push(cube)
        states[part.at] = union(states[part.at], stamp.inside(full))
        rest = stamp.outside(left[start + slot])
        left[unfinished] = rest
        parts[unfinished] = part
        spec queue = Queue { unfinished, next: start + slot, count }
        unfinished += Int(has_any(rest))
        proof answer_is_taken(
          goal,
          words,
          lanes,
          old states,
          old parts,
          old cubes,
          before,
          Work { parts, left, states, cubes },
          queue,
          cube,
          stamp,
        )
      }

      start += slots
    }

    count = unfinished
  }
}

inline fn Answers.stamp(self, slot: Lane) -> Stamp {
  claim every place in 0..512 { result.has(place) == @has(slot, place) }

  Stamp { bits: @bits[slot], lanes: u8(@lanes[slot] & 0xff) }
}

// Finds a selector for each of this many parts from `start` on.
inline fn Problems.answer(
  edit self,
  parts: [Part],
  left: [Row],
  start: Size,
  slots: Size,
  lanes: Lanes,
  words: [Labels],
  goal: ProofOnly<Goal>,
) -> Answers {
  proved require slots <= 8, start + slots <= parts.size, left.size == parts.size, @uses_only(lanes)
  proved require every k in start..start + slots {
    is_posable(goal, words, lanes, parts[k], left[k])
  }

  claim @uses_only(lanes)
  claim every slot in 0..slots {
    is_answer(goal, parts[start + slot].terms, counted(result.cubes[slot]), result.stamp(slot))
  }

  for slot in 0..slots {
    invariant @uses_only(lanes)
      and every done in 0..slot { @poses(done, words, lanes, parts[start + done]) }

    @set(slot, parts[start + slot], left[start + slot], lanes, words)
  }

  found = @solve()
  prove every slot in 0..slots {
    is_answer(goal, parts[start + slot].terms, counted(found.cubes[slot]), found.stamp(slot))
  } by {
    solution_is_answer(goal, words, lanes, self, found, slot, parts[start + slot])
  }

  found
}

// Poses the problem for the label of the first state that's left.
inline fn Problems.set(
  edit self,
  slot: Lane,
  part: Part,
  left: Row,
  lanes: Lanes,
  words: [Labels],
) {
  proved require @uses_only(lanes), is_plain(part.terms), is_wanted(words, lanes, part.at, left)
  claim @uses_only(lanes) and @poses(slot, words, lanes, part)
  claim every other in 0..8 { other == slot or @has_same(old self, other) }

  label = some_label(words, lanes, part.at, left)
  own = words_at(words, lanes, part.at)
  for k, lane in lanes {
    invariant every w in 0..8 {
      if lanes.find(w) is some(j) and j < k { @is_set(slot, w, words, lanes, part.at, left, label) }
    }

    word = own[k]
    may = masks.bitmask_x64(b => (word[b] == label) | (word[b] == forbidden))
    @may[lane][slot] = may
    @must[lane][slot] = may & left[lane]
    prove @is_set(slot, lane, words, lanes, part.at, left, label)
  }

  spec before = self
  @cubes[slot] = part.terms | (u64(label) << 56)
  proof set_poses(before, self, slot, words, lanes, part, left, label)
}

// Returns the label of one of these states.
inline fn some_label(words: [Labels], lanes: Lanes, at: Size, states: Row) -> u8 {
  proved require is_wanted(words, lanes, at, states)
  claim any place in 0..512 {
    row.has(states, place) and label_at(words, lanes, at, place) == result
  }

  var last = 0, last_word = u64(0)
  for k, lane in lanes {
    invariant 0 <= last
      and (last_word == 0 or (last < lanes.size and last_word == states[lanes[last]]))

    last = if states[lane] != 0 { k } else { last }
    last_word = if states[lane] != 0 { states[lane] } else { last_word }
  }

  word_at(words, lanes, at, last)[last_word.trailing_zeros()]
}

inline fn Problems.solve(self) -> Answers {
  claim every slot in 0..8 {
    if @is_solvable(slot) {
      result.is_stamped(slot, @cubes[slot]) and every place in 0..512 {
        not result.has(slot, place) or has_bit(@may[place / 64][slot], place % 64)
      }
    }
  }

  var must = @must, may = @may, found = Answers { cubes: @cubes, bits: full, lanes: full }
  prove every slot in 0..8 {
    if @is_solvable(slot) { found.is_stamped(slot, @cubes[slot]) }
  } by {
    starts_unstamped(@cubes[slot])
  }

  for level in reverse 0..3 {
    invariant every slot in 0..8 {
      if @is_solvable(slot) {
        found.is_stamped(slot, @cubes[slot])
          and fits(must, may, 1 << level, slot)
          and lanes_fit(@may, may, found.lanes[slot], 1 << level, slot)
      }
    }

    spec before = found
    spec may_before = may
    halve(
      edit must,
      edit may,
      1 << level,
      word_conditions + level,
      stripes[level],
      edit found.cubes,
      edit found.lanes,
    )
    prove every slot in 0..8 {
      if @is_solvable(slot) {
        found.is_stamped(slot, @cubes[slot])
          and lanes_fit(@may, may, found.lanes[slot], 1 << level, slot)
      }
    } by {
      lane_step(@may, may_before, may, before, found, @cubes[slot], level, slot)
    }
  }

  spec word = may[0]
  for condition in reverse 0..word_conditions {
    invariant every slot in 0..8 {
      if @is_solvable(slot) {
        found.is_stamped(slot, @cubes[slot])
          and fits(must, may, 1, slot)
          and is_narrow(must[0][slot], condition)
          and bits_fit(word[slot], may[0][slot], found.bits[slot], condition)
      }
    }

    width = 1 << condition
    spec before = found
    spec must_word = must[0]
    must[1] = row_of(k => must[0][k] >> width)
    must[0] = row_of(k => must[0][k] & ~stripes[condition])
    may[1] = row_of(k => may[0][k] >> width)
    prove every slot in 0..8 {
      if @is_solvable(slot) {
        fits(must, may, 2, slot) and is_narrow(must[0][slot] | must[1][slot], condition)
      }
    } by {
      word_splits(must_word[slot], may[0][slot], condition)
    }

    spec may_before = may
    spec must_before = must
    halve(edit must, edit may, 1, condition, stripes[condition], edit found.cubes, edit found.bits)
    prove every slot in 0..8 {
      if @is_solvable(slot) {
        found.is_stamped(slot, @cubes[slot])
          and bits_fit(word[slot], may[0][slot], found.bits[slot], condition)
          and is_narrow(must[0][slot], condition)
      }
    } by {
      bit_step(word[slot], may_before, may, before, found, @cubes[slot], condition, slot)
      stays_narrow(must_before[0][slot] | must_before[1][slot], must[0][slot], condition)
    }
  }

  prove every slot in 0..8 {
    if @is_solvable(slot) {
      every place in 0..512 {
        not found.has(slot, place) or has_bit(@may[place / 64][slot], place % 64)
      }
    }
  } by {
    last_bit_fits(word[slot], must[0][slot], may[0][slot], found.bits[slot])
  }

  found
}

// Settles one condition. The first `half` words have it off, and the next `half` have it on.
inline fn halve(
  edit must: [Row; 8],
  edit may: [Row; 8],
  half: Int,
  condition: Condition,
  stripe: u64,
  edit cubes: Row,
  edit pattern: Row,
) {
  proved require 1 <= half <= 4
  claim every slot in 0..8 {
    is_halved(
      old may,
      may,
      half,
      slot,
      condition,
      stripe,
      (old cubes)[slot],
      cubes[slot],
      (old pattern)[slot],
      pattern[slot],
    )
  }

  claim every slot in 0..8 {
    if fits(old must, old may, 2 * half, slot) { fits(must, may, half, slot) }
  }

  claim every slot in 0..8 {
    must[0][slot] & ~((old must)[0][slot] | (old must)[half][slot]) == 0
  }

  var needs_off = row.empty, needs_on = row.empty
  for w in 0..half {
    invariant every slot in 0..8 {
      are_needs(must, may, half, w, slot, needs_off[slot], needs_on[slot])
    }

    needs_off = union(needs_off, without(must[w], may[half + w]))
    needs_on = union(needs_on, without(must[half + w], may[w]))
  }

  for w in 0..half {
    invariant every v in 0..w {
      every slot in 0..8 {
        is_settled(
          old must,
          old may,
          must[v][slot],
          may[v][slot],
          v,
          half + v,
          slot,
          needs_off[slot],
          needs_on[slot],
        )
      }
    }

    off = without(must[w], may[half + w])
    on = without(must[half + w], may[w])
    must[w] = choose(needs_off, needs_on, off, on, union(must[w], must[half + w]))
    may[w] = choose(needs_off, needs_on, may[w], may[half + w], common(may[w], may[half + w]))
  }

  term = choose(needs_off, needs_on, [off_term(condition); 8], [on_term(condition); 8], row.empty)
  cubes = union(cubes, term)
  pattern = common(pattern, choose(needs_off, needs_on, [~stripe; 8], [stripe; 8], full))
  prove every slot in 0..8 {
    cubes[slot] == chosen(
      needs_off[slot],
      needs_on[slot],
      (old cubes)[slot] | off_term(condition),
      (old cubes)[slot] | on_term(condition),
      (old cubes)[slot],
    )
      and pattern[slot] == chosen(
        needs_off[slot],
        needs_on[slot],
        (old pattern)[slot] & ~stripe,
        (old pattern)[slot] & stripe,
        (old pattern)[slot],
      )
  }

  prove every slot in 0..8 {
    if fits(old must, old may, 2 * half, slot) { fits(must, may, half, slot) }
  } by {
    settling_fits(old must, old may, must, may, half, slot, needs_off[slot], needs_on[slot])
  }
}

inline fn choose(needs_off: Row, needs_on: Row, off: Row, on: Row, either: Row) -> Row {
  claim every k in 0..8 {
    result[k] == chosen(needs_off[k], needs_on[k], off[k], on[k], either[k])
  }

  row_of(k => if needs_off[k] != 0 { off[k] } else if needs_on[k] != 0 { on[k] } else { either[k] })
}
