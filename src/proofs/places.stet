part of places

proof fn gather_by_bytes(order: Order, conditions: u32) {
  claim gather(order, conditions)
    == gather(order, conditions & 0xff)
      | gather(order, ((conditions >> 8) & 0xff) << 8)
      | gather(order, (conditions >> 16) << 16) by bits
}

proof fn gather_matches(order: Order, terms: Selector, place: Place) {
  require are_distinct(order)

  spec gathered = Selector { on: u32(gather(order, terms.on)), off: u32(gather(order, terms.off)) }
  spec varying = Selector {
    on: terms.on & scatter(order, 511),
    off: terms.off & scatter(order, 511),
  }

  claim gathered.matches(u32(place)) == varying.matches(scatter(order, place))

  prove gathered.matches(u32(place)) == every k in 0..9 { agrees(gathered, u32(place), k) } by {
    low_bits_match(gathered, u32(place))
  }
}

spec fn agrees(terms: Selector, state: State, c: Int) -> Bool {
  if has_bit(state, c) { not has_bit(terms.off, c) } else { not has_bit(terms.on, c) }
}

proof fn low_bits_match(terms: Selector, state: State) {
  require terms.on < 512, terms.off < 512
  claim terms.matches(state) == every k in 0..9 { agrees(terms, state, k) } by bits
}
