// Says where in a row a state goes, when any nine conditions may be the ones that vary there.
part proofs/places

import ./row { Place, Stamp, row_conditions }
import ./selector { Condition, Selector, State }

// Bit k of a place says whether condition `order[k]` is on.
pub type Order = [Condition; row_conditions]

pub type Places {
  pub readonly order: Order,

  // `gather` of each byte of a set of conditions, and `scatter` of each place.
  by_byte: [[u16; 256]; 3],
  on_at: [u32; 512],
}
  claim are_distinct(@order)
  claim every k in 0..3 {
    every byte in 0..256 { @by_byte[k][byte] == gather(@order, u32(byte) << (8 * k)) }
  }
  claim every place in 0..512 { @on_at[place] == scatter(@order, place) }

pub spec fn are_distinct(conditions: [Condition]) -> Bool {
  every j in 0..conditions.size {
    every i in 0..j { conditions[i] != conditions[j] }
  }
}

pub fn Places.new(order: Order) -> Places {
  proved require are_distinct(order)
  claim result.order == order

  var by_byte = [[u16(0); 256]; 3], on_at = [u32(0); 512]
  for k in 0..3 {
    for byte in 0..256 { by_byte[k][byte] = u16(gather(order, u32(byte) << (8 * k))) }
  }

  for place in 0..512 { on_at[place] = scatter(order, place) }
  Places { order, by_byte, on_at }
}

// Returns the place at which these conditions are on.
pub fn gather(order: Order, conditions: u32) -> Place {
  claim every k in 0..row_conditions { has_bit(u32(result), k) == has_bit(conditions, order[k]) }

  var place = u32(0)
  for k in 0..row_conditions { place |= ((conditions >> order[k]) & 1) << k }
  place
}

// Returns the conditions that are on at this place.
pub fn scatter(order: Order, place: Place) -> u32 {
  claim every c in 0..32 {
    has_bit(result, c) == any k in 0..row_conditions { order[k] == c and has_bit(u32(place), k) }
  }

  var conditions = u32(0)
  for k in 0..row_conditions { conditions |= ((u32(place) >> k) & 1) << order[k] }
  conditions
}

// Returns the conditions that vary within a row.
pub inline fn Places.varying(self) -> u32 { @on(511) }

pub inline fn Places.on(self, place: Place) -> u32 {
  claim result == scatter(@order, place)

  @on_at[place]
}

// The stamp has the places that agree with the selector about the conditions that vary.
pub inline fn Places.stamp(self, terms: Selector) -> Stamp {
  claim every place in 0..512 {
    result.has(place)
      == Selector { on: terms.on & @varying(), off: terms.off & @varying() }.matches(@on(place))
  } by {
    gather_matches(@order, terms, place)
  }

  Stamp.new(Selector { on: @gathered(terms.on), off: @gathered(terms.off) })
}

inline fn Places.gathered(self, conditions: u32) -> u32 {
  claim result == gather(@order, conditions)

  proof gather_by_bytes(@order, conditions)
  @by_byte[0][conditions & 0xff]
    | @by_byte[1][(conditions >> 8) & 0xff]
    | @by_byte[2][conditions >> 16]
}

pub proof fn scatter_undoes_gather(order: Order, state: State) {
  claim scatter(order, gather(order, state)) == state & scatter(order, 511) by bits
}

pub proof fn scatter_stays_inside(order: Order, place: Place) {
  claim scatter(order, place) & ~scatter(order, 511) == 0 by bits
  claim scatter(order, place) < 1 << 24 by bits
}
