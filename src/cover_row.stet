// Covers parts of one row each.
//
// Minato and Morreale's cover is its first selector, followed by the cover of what that leaves. The
// first is found by one path down, with no recursion and no branch, so eight rows go side by side.
part of cover

// Eight problems, one in each lane of each row. Item w of `must` has word w of the states that each
// has to match, and `may` has those that it can.
data Problems { must: [Row; 8], may: [Row; 8], cubes: Row }

// Each problem's first selector, and its stamp.
data Answers { cubes: Row, bits: Row, lanes: Row }

// `left` is scratch space, with a row for each part.
simd fn cover_rows(
  edit parts: [Part],
  lanes: [Lane],
  words: [Labels],
  edit states: [Row],
  edit left: [Row],
  edit cubes: List<Cube>,
) {
  require left.size == parts.size

  for k, part in parts { left[k] = replace(edit states[part.at], row.empty) }

  var problems = Problems { must: [row.empty; 8], may: [full; 8], cubes: row.empty }
  var count = parts.size
  while count > 0 {
    var unfinished = 0
    for start in 0..count by 8 {
      slots = min(count - start, 8)
      for slot in 0..slots {
        problems.set(slot, parts[start + slot], left[start + slot], lanes, words)
      }

      found = problems.solve()
      for slot in 0..slots {
        part = parts[start + slot]
        stamp = Stamp { bits: found.bits[slot], lanes: u8(found.lanes[slot] & 0xff) }
        cubes.push(counted(found.cubes[slot]))
        states[part.at] = union(states[part.at], stamp.inside(full))
        rest = stamp.outside(left[start + slot])
        left[unfinished] = rest
        parts[unfinished] = part
        unfinished += Int(has_any(rest))
      }
    }

    count = unfinished
  }
}

// Poses the problem for the label of the first state that's left.
inline fn Problems.set(
  edit self,
  slot: Lane,
  part: Part,
  left: Row,
  lanes: [Lane],
  words: [Labels],
) {
  own = words.chunk(part.at, lanes.size)
  var place = 0, first_word = u64(0)
  for k, lane in lanes {
    place = if left[lane] != 0 { k } else { place }
    first_word = if left[lane] != 0 { left[lane] } else { first_word }
  }

  label = own[place][first_word.trailing_zeros()]
  for k, lane in lanes {
    word = own[k]
    may = masks.bitmask_x64(b => (word[b] == label) | (word[b] == forbidden))
    @may[lane][slot] = may
    @must[lane][slot] = may & left[lane]
  }

  @cubes[slot] = part.terms | (u64(label) << 56)
}

inline fn Problems.solve(self) -> Answers {
  var must = @must, may = @may, found = Answers { cubes: @cubes, bits: full, lanes: full }
  for level in reverse 0..3 {
    halve(
      edit must,
      edit may,
      1 << level,
      word_conditions + level,
      stripes[level],
      edit found.cubes,
      edit found.lanes,
    )
  }

  for condition in reverse 0..word_conditions {
    width = 1 << condition
    must[1] = row_of(k => must[0][k] >> width)
    must[0] = row_of(k => must[0][k] & ~stripes[condition])
    may[1] = row_of(k => may[0][k] >> width)
    halve(edit must, edit may, 1, condition, stripes[condition], edit found.cubes, edit found.bits)
  }

  found
}

// Settles one condition. The first `half` words have it off, and the next `half` have it on.
inline fn halve(
  edit must: [Row; 8],
  edit may: [Row; 8],
  half: Int,
  condition: Condition,
  stripe: u64,
  edit cubes: Row,
  edit pattern: Row,
) {
  var needs_off = row.empty, needs_on = row.empty
  for w in 0..half {
    needs_off = union(needs_off, without(must[w], may[half + w]))
    needs_on = union(needs_on, without(must[half + w], may[w]))
  }

  for w in 0..half {
    off = without(must[w], may[half + w])
    on = without(must[half + w], may[w])
    must[w] = choose(needs_off, needs_on, off, on, union(must[w], must[half + w]))
    may[w] = choose(needs_off, needs_on, may[w], may[half + w], common(may[w], may[half + w]))
  }

  term = choose(needs_off, needs_on, [off_term(condition); 8], [on_term(condition); 8], row.empty)
  cubes = union(cubes, term)
  pattern = common(pattern, choose(needs_off, needs_on, [~stripe; 8], [stripe; 8], full))
}

inline fn choose(needs_off: Row, needs_on: Row, off: Row, on: Row, either: Row) -> Row {
  row_of(k => if needs_off[k] != 0 { off[k] } else if needs_on[k] != 0 { on[k] } else { either[k] })
}
