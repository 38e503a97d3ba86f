// Stores the differences in one property, between two styles or two versions of a style.
part proofs/contrast

import ./cover { Cover, Cube, is_real, label_of, selector_of }
import ./labels { forbidden }
import ./selector { Selector, State }
import ./sheet { Property }

// The states in which a property has the two values that it has in the example.
pub data Difference {
  example: State,

  // Both styles have both winners, so only their order or `!important` tells the styles apart.
  is_accident: Bool,

  // Its selectors are these of its Contrast's. Each has a state of its own, so a u32 is enough.
  start: u32,
  end: u32,
}

// All of two stacks' differences in one property, in the order of their examples.
pub type Contrast {
  pub readonly property: Property,
  pub readonly differences: List<Difference> = [],

  // There can be millions of selectors, so their terms for the first sixteen conditions are kept
  // apart from the rest, which most sheets don't have. That list ends at the last that has any.
  low_terms: List<(u16, u16)> = [],
  high_terms: List<(u8, u8)> = [],
}
  claim @high_terms.size <= @low_terms.size
  claim every found in @differences { found.end <= @low_terms.size }

pub fn Contrast.new(property: Property) -> Contrast { Contrast { property } }

pub inline fn Contrast.selector(self, at: Size) -> Selector {
  claim result == @selector_at(at)

  joined(@low_terms[at], @high_terms.get(at) else (0, 0))
}

pub spec fn Contrast.selector_at(self, at: Int) -> Selector {
  joined(@low_terms.get(at) else (0, 0), @high_terms.get(at) else (0, 0))
}

inline fn joined(low: (u16, u16), high: (u8, u8)) -> Selector {
  Selector { on: u32(low.0) | (u32(high.0) << 16), off: u32(low.1) | (u32(high.1) << 16) }
}

// One of the difference's `when` lines matches the state.
pub spec fn Contrast.lists(self, found: Difference, state: State) -> Bool {
  any at in Int(found.start)..Int(found.end) { @selector_at(at).matches(state) }
}

pub spec fn Contrast.has(self, state: State) -> Bool {
  any found in @differences { @lists(found, state) }
}

// A label has this added if it's for accidents.
pub const accident_label = u8(128)

// Adds a difference for each label that has been described.
pub simd fn Contrast.add(edit self, cover: Cover) {
  proved require cover.is_described()
  claim @property == old @property and @adds(old self, cover)

  cubes = cover.cubes[..]
  base = @low_terms.size
  add_terms(edit @low_terms, edit @high_terms, cubes)
  var end = 0
  while end < cubes.size {
    // Each cube so far is in a run whose example has its label.
    invariant 0 <= end <= cubes.size and are_runs(cover, base, old @differences, @differences, end)

    start = end
    label = label_of(cubes[start])
    var least = u32.max_value()
    while end < cubes.size and label_of(cubes[end]) == label {
      invariant start <= end <= cubes.size
        and every at in start..end { label_of(cubes[at]) == label }

      least = min(least, selector_of(cubes[end]).on)
      end += 1
    }

    @differences.push(Difference {
      example: cover.first_state(label, least),
      is_accident: label & accident_label != 0,
      start: u32(base + start),
      end: u32(base + end),
    })
  }

  proof runs_are_added(old self, self, cover)
}

inline fn add_terms(edit low: List<(u16, u16)>, edit high: List<(u8, u8)>, cubes: [Cube]) {
  proved require high.size <= low.size
  claim have_terms(old low, old high, low, high, cubes, cubes.size)

  low.reserve_exact(cubes.size)
  for cube in cubes {
    Selector { on, off } = selector_of(cube)
    if (on | off) >> 16 != 0 {
      high.grow_to(low.size, (0, 0))
      high.push((u8(on >> 16), u8(off >> 16)))
    }

    low.push((u16(on & 0xffff), u16(off & 0xffff)))
  }
}

pub fn Contrast.sort_by_example(edit self) {
  claim @property == old @property and is_permutation(@differences, old @differences)
  claim every found: Difference {
    every state: State { @lists(found, state) == (old self).lists(found, state) }
  }

  @differences.sort_by_int(difference => difference.example)
}
