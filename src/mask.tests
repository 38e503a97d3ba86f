import ./plain/sets

fn states_of(mask: Mask) -> List<State> {
  List.filled_by(64 * mask.words.size, at => u32(at)).filter(state => mask.has(state))
}

test "a full mask has one bit for each combination" {
  conditions = each(0..=16)
  expect Mask.full(conditions).count() == 1 << conditions
  expect Mask.full(conditions).has(u32((1 << conditions) - 1))
  expect not Mask.full(conditions).has(u32(1 << conditions))
}

test "a selector picks the states that it matches" (words: [u64; 4], on: u8, off: u8, thin: u8) {
  mask = Mask { words: copy words[..] }
  selector = Selector { on: on & thin, off: off & ~thin }
  inside = states_of(mask).filter(state => selector.matches(state))
  outside = states_of(mask).filter(state => not selector.matches(state))
  expect states_of(sets.matching(mask, selector)) == inside
  expect sets.first(sets.matching(mask, selector)) == inside.first()

  var rest = copy mask
  expect rest.remove(selector) == (inside.size > 0)
  expect states_of(rest) == outside

  var source = copy mask, target = sets.blank(mask)
  sets.move_to(edit source, edit target, selector)
  expect states_of(source) == outside and states_of(target) == inside
}

test "a condition and its opposite match nothing, in a word or across words" {
  condition = each(u32(1), u32(1) << 7)
  expect sets.matching(Mask.full(8), Selector { on: condition, off: condition }).is_empty()
}

test "masks combine as sets do" {
  var mask = Mask { words: [0b0011, 0] }
  other = Mask { words: [0b0110, 1] }
  expect states_of(sets.intersection(mask, other)) == [1]
  sets.add(edit mask, other)
  expect states_of(mask) == [0, 1, 2, 64]
  sets.subtract(edit mask, other)
  expect states_of(mask) == [0]
}
