// Why the selector that `Problems.solve` finds matches only states that it may.
part of cover

// The bits of a cube's terms for the conditions that vary within a row.
const row_terms: u64 = 511 | (511 << max_conditions)

spec fn matches_place(cube: Cube, place: Place) -> Bool {
  (cube >> max_conditions) & 511 & ~u64(place) == 0 and cube & u64(place) == 0
}

// There's a state that has to be matched among the first `count` words, and each such state may be.
spec fn fits(must: [Row; 8], may: [Row; 8], count: Int, slot: Lane) -> Bool {
  (any w in 0..min(count, 8) { must[w][slot] != 0 })
    and every w in 0..min(count, 8) { must[w][slot] & ~may[w][slot] == 0 }
}

spec fn Problems.is_solvable(self, slot: Lane) -> Bool {
  @cubes[slot] & row_terms == 0 and fits(@must, @may, 8, slot)
}

spec fn Answers.has(self, slot: Lane, place: Place) -> Bool {
  has_bit(@lanes[slot], place / 64) and has_bit(@bits[slot], place % 64)
}

// The answer has added only a row's terms to the cube that was posed, and its stamp is theirs.
spec fn Answers.is_stamped(self, slot: Lane, posed: Cube) -> Bool {
  is_stamp_of(@cubes[slot], @lanes[slot], @bits[slot], posed)
}

spec fn is_stamp_of(cube: Cube, lanes: u64, bits: u64, posed: Cube) -> Bool {
  opaque
  cube & ~row_terms == posed and every place in 0..512 {
    (has_bit(lanes, place / 64) and has_bit(bits, place % 64)) == matches_place(cube, place)
  }
}

spec fn chosen(needs_off: u64, needs_on: u64, off: u64, on: u64, either: u64) -> u64 {
  if needs_off != 0 { off } else if needs_on != 0 { on } else { either }
}

// The condition is named as off, or as on, or else is left out. `may` keeps the half that's named,
// or else what both halves have.
spec fn is_halved(
  before: [Row; 8],
  may: [Row; 8],
  half: Int,
  slot: Lane,
  condition: Condition,
  stripe: u64,
  cube_before: Cube,
  cube: Cube,
  pattern_before: u64,
  pattern: u64,
) -> Bool {
  if half < 1 or half > 4 { return false }
  is_off = cube == cube_before | off_term(condition)
    and pattern == pattern_before & ~stripe
    and every w in 0..half { may[w][slot] == before[w][slot] }
  is_on = cube == cube_before | on_term(condition)
    and pattern == pattern_before & stripe
    and every w in 0..half { may[w][slot] == before[half + w][slot] }
  is_left_out = cube == cube_before
    and pattern == pattern_before
    and every w in 0..half { may[w][slot] == before[w][slot] & before[half + w][slot] }
  is_off or is_on or is_left_out
}

// The first `count` words of `may` allow no more than the posed words of these lanes do.
spec fn lanes_fit(posed: [Row; 8], may: [Row; 8], lanes: u64, count: Int, slot: Lane) -> Bool {
  1 <= count <= 8 and every lane in 0..8 {
    not has_bit(lanes, lane) or may[lane & (count - 1)][slot] & ~posed[lane][slot] == 0
  }
}

// The same for the bits of one word, when `left` conditions aren't settled yet.
spec fn bits_fit(word: u64, may: u64, bits: u64, left: Int) -> Bool {
  opaque
  0 <= left <= 6 and every b in 0..64 {
    not has_bit(bits, b) or not has_bit(may, b & ((1 << left) - 1)) or has_bit(word, b)
  }
}

spec fn is_narrow(must: u64, left: Int) -> Bool {
  left >= 6 or (left >= 0 and must >> (1 << left) == 0)
}

proof fn starts_unstamped(cube: Cube) {
  require cube & row_terms == 0
  claim is_stamp_of(cube, u64.max_value(), u64.max_value(), cube)
}

proof fn term_narrows(cube: Cube, condition: Condition, place: Place) {
  require condition < 9
  claim matches_place(cube | off_term(condition), place)
    == (matches_place(cube, place) and not has_bit(u64(place), condition)) by bits
  claim matches_place(cube | on_term(condition), place)
    == (matches_place(cube, place) and has_bit(u64(place), condition)) by bits
  claim (cube | off_term(condition)) & ~row_terms == cube & ~row_terms by bits
  claim (cube | on_term(condition)) & ~row_terms == cube & ~row_terms by bits
}

proof fn stripe_narrows(pattern: u64, c: Int, b: Int) {
  require 0 <= c < 6, 0 <= b < 64
  claim has_bit(pattern & stripes[c], b) == (has_bit(pattern, b) and has_bit(u64(b), c))

  claim has_bit(pattern & ~stripes[c], b) == (has_bit(pattern, b) and not has_bit(u64(b), c))
}

proof fn place_has_bits(place: Place, c: Int) {
  require 0 <= c < 6
  claim has_bit(u64(place), c) == has_bit(u64(place % 64), c) by bits
  claim has_bit(u64(place), 6 + c) == has_bit(u64(place / 64), c) by bits
}

proof fn index_splits(b: Int, c: Int) {
  require 0 <= c < 6, 0 <= b < 64
  claim b & ((1 << (c + 1)) - 1)
    == (b & ((1 << c) - 1)) + if has_bit(u64(b), c) { 1 << c } else { 0 } by bits
  claim 0 <= b & ((1 << c) - 1) < 1 << c by bits
}

proof fn lane_step(
  posed: [Row; 8],
  may_before: [Row; 8],
  may: [Row; 8],
  before: Answers,
  found: Answers,
  cube: Cube,
  level: Int,
  slot: Lane,
) {
  require 0 <= level < 3, found.bits == before.bits, before.is_stamped(slot, cube)
  require lanes_fit(posed, may_before, before.lanes[slot], 1 << (level + 1), slot)
  require is_halved(
    may_before,
    may,
    1 << level,
    slot,
    6 + level,
    stripes[level],
    before.cubes[slot],
    found.cubes[slot],
    before.lanes[slot],
    found.lanes[slot],
  )
  claim found.is_stamped(slot, cube)
  claim lanes_fit(posed, may, found.lanes[slot], 1 << level, slot)

  unfold is_stamp_of(before.cubes[slot], before.lanes[slot], before.bits[slot], cube)
  prove every place in 0..512 {
    found.has(slot, place) == matches_place(found.cubes[slot], place)
  } by {
    term_narrows(before.cubes[slot], 6 + level, place)
    stripe_narrows(before.lanes[slot], level, place / 64)
    place_has_bits(place, level)
  }

  prove every lane in 0..8 {
    not has_bit(found.lanes[slot], lane)
      or may[lane & ((1 << level) - 1)][slot] & ~posed[lane][slot] == 0
  } by {
    stripe_narrows(before.lanes[slot], level, lane)
    index_splits(lane, level)
  }
}

proof fn bit_step(
  word: u64,
  may_before: [Row; 8],
  may: [Row; 8],
  before: Answers,
  found: Answers,
  cube: Cube,
  c: Int,
  slot: Lane,
) {
  require 0 <= c < 6, found.lanes == before.lanes, before.is_stamped(slot, cube)
  require may_before[1][slot] == may_before[0][slot] >> (1 << c)
  require bits_fit(word, may_before[0][slot], before.bits[slot], c + 1)
  require is_halved(
    may_before,
    may,
    1,
    slot,
    c,
    stripes[c],
    before.cubes[slot],
    found.cubes[slot],
    before.bits[slot],
    found.bits[slot],
  )
  claim found.is_stamped(slot, cube)
  claim bits_fit(word, may[0][slot], found.bits[slot], c)

  term_narrows(before.cubes[slot], c, 0)
  prove every place in 0..512 {
    found.has(slot, place) == matches_place(found.cubes[slot], place)
  } by {
    term_narrows(before.cubes[slot], c, place)
    stripe_narrows(before.bits[slot], c, place % 64)
    place_has_bits(place, c)
  }

  prove every b in 0..64 {
    not has_bit(found.bits[slot], b)
      or not has_bit(may[0][slot], b & ((1 << c) - 1))
      or has_bit(word, b)
  } by {
    stripe_narrows(before.bits[slot], c, b)
    index_splits(b, c)
  }
}

proof fn word_splits(must: u64, may: u64, c: Int) {
  require 0 <= c < 6, must != 0, must & ~may == 0, is_narrow(must, c + 1)

  spec off = must & ~stripes[c]
  spec on = must >> (1 << c)
  claim off != 0 or on != 0
  claim off & ~may == 0 and on & ~(may >> (1 << c)) == 0
  claim is_narrow(off | on, c)
}

proof fn stays_narrow(before: u64, must: u64, c: Int) {
  require 0 <= c < 6, is_narrow(before, c), must & ~before == 0
  claim is_narrow(must, c)
}

proof fn last_bit_fits(word: u64, must: u64, may: u64, bits: u64) {
  require must != 0, must & ~may == 0, is_narrow(must, 0), bits_fit(word, may, bits, 0)
  claim every b in 0..64 { not has_bit(bits, b) or has_bit(word, b) }
}

proof fn halves_fit(must_off: u64, must_on: u64, may_off: u64, may_on: u64) {
  require must_off & ~may_off == 0, must_on & ~may_on == 0
  claim (must_off & ~may_on) & ~may_off == 0 and (must_on & ~may_off) & ~may_on == 0 by bits
  claim must_off & ~may_on != 0
    or must_on & ~may_off != 0
    or (must_off | must_on) & ~(may_off & may_on) == 0 by bits
}

// As far as word `count`, some state needs the condition to be named as off, or as on.
spec fn are_needs(
  must: [Row; 8],
  may: [Row; 8],
  half: Int,
  count: Int,
  slot: Lane,
  needs_off: u64,
  needs_on: u64,
) -> Bool {
  0 <= count <= half <= 4
    and (needs_off != 0) == (any v in 0..count { must[v][slot] & ~may[half + v][slot] != 0 })
    and (needs_on != 0) == (any v in 0..count { must[half + v][slot] & ~may[v][slot] != 0 })
}

// These are what becomes of words `off` and `on`.
spec fn is_settled(
  must: [Row; 8],
  may: [Row; 8],
  new_must: u64,
  new_may: u64,
  off: Lane,
  on: Lane,
  slot: Lane,
  needs_off: u64,
  needs_on: u64,
) -> Bool {
  new_must == chosen(
    needs_off,
    needs_on,
    must[off][slot] & ~may[on][slot],
    must[on][slot] & ~may[off][slot],
    must[off][slot] | must[on][slot],
  )
    and new_may
      == chosen(needs_off, needs_on, may[off][slot], may[on][slot], may[off][slot] & may[on][slot])
}

proof fn settling_fits(
  must: [Row; 8],
  may: [Row; 8],
  new_must: [Row; 8],
  new_may: [Row; 8],
  half: Int,
  slot: Lane,
  needs_off: u64,
  needs_on: u64,
) {
  require are_needs(must, may, half, half, slot, needs_off, needs_on),
    fits(must, may, 2 * half, slot)
  require every v in 0..half {
    is_settled(
      must,
      may,
      new_must[v][slot],
      new_may[v][slot],
      v,
      half + v,
      slot,
      needs_off,
      needs_on,
    )
  }

  claim fits(new_must, new_may, half, slot)

  prove every w in 0..half { new_must[w][slot] & ~new_may[w][slot] == 0 } by {
    halves_fit(must[w][slot], must[half + w][slot], may[w][slot], may[half + w][slot])
  }
}
