// Groups items that are alike, without building a key for each as a Map would need.

pub fn mix(hash: u64, part: u64) -> u64 {
  product = (hash ^ part) *% 0x9e37_79b9_7f4a_7c15
  (product ^ (product >> 32)) *% 0xd6e8_feb8_6659_fd93
}

// Returns the position of the first item that's like each one. Those must have the same hash.
pub inline fn firsts<T>(items: [T], hash: fn(T) -> u64, are_alike: fn(T, T) -> Bool) -> List<Size> {
  claim result.size == items.size and every at, first in result {
    first == at or (first < items.size and are_alike(items[first], items[at]))
  }

  hashes = items.map(item => hash(item))
  bits = (2 * items.size + 1).bit_width()

  // Each slot has zero, or one more than the position of a group's first item.
  var slots = List<Size>.filled(1 << bits, 0), found = List<Size>.filled(items.size, 0)
  for at, own in hashes {
    invariant found.size == items.size and every done in 0..at {
      found[done] == done
        or (found[done] < items.size and are_alike(items[found[done]], items[done]))
    }

    var slot = Int(own >> (64 - bits))
    loop {
      if slots[slot] == 0 { slots[slot] = at + 1 }
      first = slots[slot] - 1
      if first == at or (hashes[first] == own and are_alike(items[first], items[at])) {
        found[at] = first
        break
      }

      slot = (slot + 1) & (slots.size - 1)
    }
  }

  found
}

test "items are grouped rightly even if their hashes collide" (items: List<u8>) {
  found = firsts(items, item => mix(0, item % 3), (a, b) => a == b)
  for at, item in items { expect items.find(item) == found[at] }
}
