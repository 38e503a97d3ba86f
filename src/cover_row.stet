// Covers parts of one row each.
//
// Minato and Morreale's cover is its first selector, followed by the cover of what that leaves. The
// first is found by one path down, with no recursion and no branch, so eight rows go side by side.
part of cover

// Eight problems, one in each lane of each row. Item w of `must` has word w of the states that each
// has to match, and `may` has those that it can.
data Problems { must: [Row; 8], may: [Row; 8], cubes: Row }

// Each problem's first selector, and its stamp.
data Answers { cubes: Row, bits: Row, lanes: Row }

// `left` is scratch space, with a row for each part.
simd fn cover_rows(
  edit parts: [Part],
  lanes: [Lane],
  words: [Labels],
  edit states: [Row],
  edit left: [Row],
  edit cubes: List<Cube>,
) {
  require left.size == parts.size

  for k, part in parts { left[k] = replace(edit states[part.at], row.empty) }

  var problems = Problems { must: [row.empty; 8], may: [full; 8], cubes: row.empty }
  var count = parts.size
  while count > 0 {
    var unfinished = 0
    for start in 0..count by 8 {
      slots = min(count - start, 8)
      for slot in 0..slots {
        problems.set(slot, parts[start + slot], left[start + slot], lanes, words)
      }

      found = problems.solve()
      for slot in 0..slots {
        part = parts[start + slot]
        stamp = Stamp { bits: found.bits[slot], lanes: u8(found.lanes[slot] & 0xff) }
        cubes.push(counted(found.cubes[slot]))
        states[part.at] = union(states[part.at], stamp.inside(full))
        rest = stamp.outside(left[start + slot])
        left[unfinished] = rest
        parts[unfinished] = part
        unfinished += Int(has_any(rest))
      }
    }

    count = unfinished
  }
}

// Poses the problem for the label of the first state that's left.
inline fn Problems.set(
  edit self,
  slot: Lane,
  part: Part,
  left: Row,
  lanes: [Lane],
  words: [Labels],
) {
  own = words.chunk(part.at, lanes.size)
  var place = 0, first_word = u64(0)
  for k, lane in lanes {
    place = if left[lane] != 0 { k } else { place }
    first_word = if left[lane] != 0 { left[lane] } else { first_word }
  }

  label = own[place][first_word.trailing_zeros()]
  for k, lane in lanes {
    word = own[k]
    may = masks.bitmask_x64(b => (word[b] == label) | (word[b] == forbidden))
    @may[lane][slot] = may
    @must[lane][slot] = may & left[lane]
  }

  @cubes[slot] = part.terms | (u64(label) << 56)
}

inline fn Problems.solve(self) -> Answers {
  claim every slot in 0..8 {
    if @is_solvable(slot) {
      result.is_stamped(slot, @cubes[slot]) and every place in 0..512 {
        not result.has(slot, place) or has_bit(@may[place / 64][slot], place % 64)
      }
    }
  }

  var must = @must, may = @may, found = Answers { cubes: @cubes, bits: full, lanes: full }
  prove every slot in 0..8 {
    if @is_solvable(slot) { found.is_stamped(slot, @cubes[slot]) }
  } by {
    starts_unstamped(@cubes[slot])
  }

  for level in reverse 0..3 {
    invariant found.bits == full
    invariant every slot in 0..8 {
      if @is_solvable(slot) {
        found.is_stamped(slot, @cubes[slot])
          and fits(must, may, 1 << level, slot)
          and lanes_fit(@may, may, found.lanes[slot], 1 << level, slot)
      }
    }

    spec before = found
    spec may_before = may
    halve(
      edit must,
      edit may,
      1 << level,
      word_conditions + level,
      stripes[level],
      edit found.cubes,
      edit found.lanes,
    )
    prove every slot in 0..8 {
      if @is_solvable(slot) {
        found.is_stamped(slot, @cubes[slot])
          and lanes_fit(@may, may, found.lanes[slot], 1 << level, slot)
      }
    } by {
      lane_step(@may, may_before, may, before, found, @cubes[slot], level, slot)
    }
  }

  spec word = may[0]
  spec lanes = found.lanes
  for condition in reverse 0..word_conditions {
    invariant found.lanes == lanes
    invariant every slot in 0..8 {
      if @is_solvable(slot) {
        found.is_stamped(slot, @cubes[slot])
          and fits(must, may, 1, slot)
          and is_narrow(must[0][slot], condition)
          and bits_fit(word[slot], may[0][slot], found.bits[slot], condition)
      }
    }

    width = 1 << condition
    spec before = found
    spec must_word = must[0]
    must[1] = row_of(k => must[0][k] >> width)
    must[0] = row_of(k => must[0][k] & ~stripes[condition])
    may[1] = row_of(k => may[0][k] >> width)
    prove every slot in 0..8 {
      if @is_solvable(slot) {
        fits(must, may, 2, slot) and is_narrow(must[0][slot] | must[1][slot], condition)
      }
    } by {
      word_splits(must_word[slot], may[0][slot], condition)
    }

    spec may_before = may
    spec must_before = must
    halve(edit must, edit may, 1, condition, stripes[condition], edit found.cubes, edit found.bits)
    prove every slot in 0..8 {
      if @is_solvable(slot) {
        found.is_stamped(slot, @cubes[slot])
          and bits_fit(word[slot], may[0][slot], found.bits[slot], condition)
          and is_narrow(must[0][slot], condition)
      }
    } by {
      bit_step(word[slot], may_before, may, before, found, @cubes[slot], condition, slot)
      stays_narrow(must_before[0][slot] | must_before[1][slot], must[0][slot], condition)
    }
  }

  prove every slot in 0..8 {
    if @is_solvable(slot) {
      every place in 0..512 {
        not found.has(slot, place) or has_bit(@may[place / 64][slot], place % 64)
      }
    }
  } by {
    last_bit_fits(word[slot], must[0][slot], may[0][slot], found.bits[slot])
  }

  found
}

// Settles one condition. The first `half` words have it off, and the next `half` have it on.
inline fn halve(
  edit must: [Row; 8],
  edit may: [Row; 8],
  half: Int,
  condition: Condition,
  stripe: u64,
  edit cubes: Row,
  edit pattern: Row,
) {
  proved require 1 <= half <= 4
  claim every slot in 0..8 {
    is_halved(
      old may,
      may,
      half,
      slot,
      condition,
      stripe,
      (old cubes)[slot],
      cubes[slot],
      (old pattern)[slot],
      pattern[slot],
    )
  }

  claim every slot in 0..8 {
    if fits(old must, old may, 2 * half, slot) { fits(must, may, half, slot) }
  }

  claim every slot in 0..8 {
    must[0][slot] & ~((old must)[0][slot] | (old must)[half][slot]) == 0
  }

  var needs_off = row.empty, needs_on = row.empty
  for w in 0..half {
    invariant every slot in 0..8 {
      are_needs(must, may, half, w, slot, needs_off[slot], needs_on[slot])
    }

    needs_off = union(needs_off, without(must[w], may[half + w]))
    needs_on = union(needs_on, without(must[half + w], may[w]))
  }

  for w in 0..half {
    invariant every v in w..8 { must[v] == (old must)[v] and may[v] == (old may)[v] }
    invariant every v in 0..w {
      every slot in 0..8 {
        is_settled(
          old must,
          old may,
          must[v][slot],
          may[v][slot],
          v,
          half + v,
          slot,
          needs_off[slot],
          needs_on[slot],
        )
      }
    }

    off = without(must[w], may[half + w])
    on = without(must[half + w], may[w])
    must[w] = choose(needs_off, needs_on, off, on, union(must[w], must[half + w]))
    may[w] = choose(needs_off, needs_on, may[w], may[half + w], common(may[w], may[half + w]))
  }

  term = choose(needs_off, needs_on, [off_term(condition); 8], [on_term(condition); 8], row.empty)
  cubes = union(cubes, term)
  pattern = common(pattern, choose(needs_off, needs_on, [~stripe; 8], [stripe; 8], full))
  prove every slot in 0..8 {
    cubes[slot] == chosen(
      needs_off[slot],
      needs_on[slot],
      (old cubes)[slot] | off_term(condition),
      (old cubes)[slot] | on_term(condition),
      (old cubes)[slot],
    )
      and pattern[slot] == chosen(
        needs_off[slot],
        needs_on[slot],
        (old pattern)[slot] & ~stripe,
        (old pattern)[slot] & stripe,
        (old pattern)[slot],
      )
  }

  prove every slot in 0..8 {
    if fits(old must, old may, 2 * half, slot) { fits(must, may, half, slot) }
  } by {
    settling_fits(old must, old may, must, may, half, slot, needs_off[slot], needs_on[slot])
  }
}

inline fn choose(needs_off: Row, needs_on: Row, off: Row, on: Row, either: Row) -> Row {
  claim every k in 0..8 {
    result[k] == chosen(needs_off[k], needs_on[k], off[k], on[k], either[k])
  }

  row_of(k => if needs_off[k] != 0 { off[k] } else if needs_on[k] != 0 { on[k] } else { either[k] })
}
