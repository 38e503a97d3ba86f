// A row is 512 bits of a mask, which a processor can work on as one vector. Nine conditions vary
// within it: six choose a bit, and three choose a word, or lane.
import ./selector { Selector, word_conditions }

pub const row_conditions = 9

pub type Row = [u64; 8]
pub type Lane = Int where 0 <= it < 8
pub type Place = Int where 0 <= it < 512

pub const empty: Row = [0; 8]
pub const full: Row = [u64.max_value(); 8]

pub spec fn has(states: Row, place: Place) -> Bool { has_bit(states[place / 64], place % 64) }

pub inline fn row_of(word: fn(Lane) -> u64) -> Row {
  var made = empty
  for lane in 0..8 { made[lane] = word(lane) }
  made
}

// Has a bit for each lane that isn't zero.
pub inline fn used_lanes(states: Row) -> u8 {
  claim every lane in 0..8 { has_bit(result, lane) == (states[lane] != 0) }

  var used = u8(0)
  for lane in 0..8 {
    used |= if states[lane] != 0 { u8(1) << lane } else { 0 }
  }

  used
}

pub inline fn has_any(states: Row) -> Bool {
  claim result == any place in 0..512 { has(states, place) }

  used_lanes(states) != 0
}

pub inline fn first(states: Row) -> Place? {
  claim if result is some(place) {
    has(states, place)
  } else {
    every place in 0..512 { not has(states, place) }
  }

  used = used_lanes(states)
  if used == 0 { return none }
  lane = used.trailing_zeros()
  64 * lane + states[lane].trailing_zeros()
}

pub inline fn union(a: Row, b: Row) -> Row {
  claim every lane in 0..8 { result[lane] == a[lane] | b[lane] }
  claim every place in 0..512 { has(result, place) == (has(a, place) or has(b, place)) }

  row_of(lane => a[lane] | b[lane])
}

pub inline fn common(a: Row, b: Row) -> Row {
  claim every lane in 0..8 { result[lane] == a[lane] & b[lane] }
  claim every place in 0..512 { has(result, place) == (has(a, place) and has(b, place)) }

  row_of(lane => a[lane] & b[lane])
}

pub inline fn without(a: Row, b: Row) -> Row {
  claim every lane in 0..8 { result[lane] == a[lane] & ~b[lane] }
  claim every place in 0..512 { has(result, place) == (has(a, place) and not has(b, place)) }

  row_of(lane => a[lane] & ~b[lane])
}

// What a selector matches within a row: the same `bits` in each of some `lanes`.
pub data Stamp { bits: u64, lanes: u8 }

// Item n has the bits of a word in which all of the conditions in n are on, or all are off.
const all_on = List.filled_by(64, conditions => Selector { on: u32(conditions) }.pattern().bits)
const all_off = List.filled_by(64, conditions => Selector { off: u32(conditions) }.pattern().bits)

// Looks only at the selector's first nine conditions.
pub inline fn Stamp.new(terms: Selector) -> Stamp {
  claim every place in 0..512 {
    result.has(place) == Selector { on: terms.on & 511, off: terms.off & 511 }.matches(u32(place))
  }

  lanes = all_on[(terms.on >> word_conditions) & 7] & all_off[(terms.off >> word_conditions) & 7]
  Stamp { bits: all_on[terms.on & 63] & all_off[terms.off & 63], lanes: u8(lanes & 0xff) }
}

pub spec fn Stamp.has(self, place: Place) -> Bool {
  has_bit(@lanes, place / 64) and has_bit(@bits, place % 64)
}

pub inline fn Stamp.inside(self, states: Row) -> Row {
  claim every place in 0..512 { has(result, place) == (has(states, place) and @has(place)) }

  row_of(lane => if (@lanes >> lane) & 1 == 1 { states[lane] & @bits } else { 0 })
}

pub inline fn Stamp.outside(self, states: Row) -> Row {
  claim every place in 0..512 {
    has(result, place) == (has(states, place) and not @has(place))
  }

  row_of(lane => if (@lanes >> lane) & 1 == 1 { states[lane] & ~@bits } else { states[lane] })
}
