part of contrast

// The lists have kept their selectors, and have gained those of the first `count` cubes.
spec fn have_terms(
  first_low: [(u16, u16)],
  first_high: [(u8, u8)],
  low: [(u16, u16)],
  high: [(u8, u8)],
  cubes: [Cube],
  count: Int,
) -> Bool {
  0 <= count <= cubes.size
    and low.size == first_low.size + count
    and high.size <= low.size
    and (every at in 0..first_low.size {
      low[at] == first_low[at] and (high.get(at) else (0, 0)) == (first_high.get(at) else (0, 0))
    })
    and every at in 0..count {
      joined(low[first_low.size + at], high.get(first_low.size + at) else (0, 0))
        == selector_of(cubes[at])
    }
}

// The new differences are runs of cubes with their example's label, and take in the first `count`.
spec fn are_runs(
  cover: Cover,
  base: Size,
  before: [Difference],
  differences: [Difference],
  count: Int,
) -> Bool {
  count <= cover.cubes.size
    and before.size <= differences.size
    and (every k in 0..before.size { differences[k] == before[k] })
    and (every k in before.size..differences.size { is_run(cover, base, differences[k]) })
    and every at in 0..count {
      any found in differences { found.start <= base + at < found.end }
    }
}

spec fn is_run(cover: Cover, base: Size, found: Difference) -> Bool {
  base <= found.start < found.end <= base + cover.cubes.size
    and every at in found.start - base..found.end - base {
      label_of(cover.cubes[at]) == cover.label_in(found.example)
    }
}

// What was listed still is, and so is each label, with a state that has it and no other's states.
pub spec fn Contrast.adds(self, before: Contrast, cover: Cover) -> Bool {
  (every state: State {
    not (before.has(state) or is_real(cover.label_in(state))) or @has(state)
  })
    and every found in @differences {
      (before.differences.has(found)
          and every state: State { @lists(found, state) == before.lists(found, state) })
        or (is_real(cover.label_in(found.example)) and every state: State {
          not @lists(found, state)
            or cover.label_in(state) == forbidden
            or cover.label_in(state) == cover.label_in(found.example)
        })
    }
}

proof fn runs_are_added(before: Contrast, after: Contrast, cover: Cover) {
  spec base = before.low_terms.size

  require cover.is_described(),
    are_runs(cover, base, before.differences, after.differences, cover.cubes.size)
  require every at in 0..base { after.selector_at(at) == before.selector_at(at) }
  require every at in 0..cover.cubes.size {
    after.selector_at(base + at) == selector_of(cover.cubes[at])
  }

  claim after.adds(before, cover)

  prove every at in 0..cover.cubes.size {
    every state: State {
      if selector_of(cover.cubes[at]).matches(state) { after.has(state) }
    }
  }

  prove every k in before.differences.size..after.differences.size {
    found = after.differences[k]
    is_real(cover.label_in(found.example)) and every at in Int(found.start)..Int(found.end) {
      every state: State {
        not after.selector_at(at).matches(state)
          or cover.label_in(state) == forbidden
          or cover.label_in(state) == cover.label_in(found.example)
      }
    }
  } by {
    run_has_one_label(after, cover, base, after.differences[k])
  }
}

proof fn run_has_one_label(contrast: Contrast, cover: Cover, base: Size, found: Difference) {
  require cover.is_described(), is_run(cover, base, found)
  require every at in 0..cover.cubes.size {
    contrast.selector_at(base + at) == selector_of(cover.cubes[at])
  }

  claim is_real(cover.label_in(found.example)) by {
    prove cover.is_described_by(cover.cubes[found.start - base])
  }

  claim every at in Int(found.start)..Int(found.end) {
    every state: State {
      not contrast.selector_at(at).matches(state)
        or cover.label_in(state) == forbidden
        or cover.label_in(state) == cover.label_in(found.example)
    }
  }
}
