// Describes one set of states as a difference is described, by selectors and an example.
import ./cover { Cover, selector_of }
import ./grid
import ./labels { Layout, forbidden, relabeled, unlabeled }
import ./row { Row }
import ./selector { Selector, State }

// The example is the lowest state. The selectors may also match states outside the layout.
pub data Region { state_count: Int, example: State, selectors: List<Selector> }

pub spec fn Region.lists(self, state: State) -> Bool {
  any terms in @selectors { terms.matches(state) }
}

// Of the states that the layout allows, the region lists just these, and its example is one.
pub spec fn is_description(found: Region?, layout: Layout, states: [Row]) -> Bool {
  some(region) = found else return every state: State {
    not (grid.has(layout.allowed, state) and grid.has(states, state))
  }

  grid.has(layout.allowed, region.example)
    and grid.has(states, region.example)
    and every state: State {
      not grid.has(layout.allowed, state) or region.lists(state) == grid.has(states, state)
    }
}

const inside = u8(1)

// Looks only at the states that the layout allows, and returns none if the set has none of those.
pub simd fn describe(layout: Layout, states: [Row]) -> Region? {
  require states.is_empty() or states.size == layout.allowed.size
  proved require grid.is_size(layout.allowed.size)
  claim is_description(result, layout, states)

  if states.all(own => own == row.empty) { return none }
  var cover = Cover.new(layout)
  cover.clear()
  for k, lane in layout.lanes {
    for at, own in states {
      invariant cover.fits(layout)
        and cover.is_labeled_up_to(k, at)
        and is_marked_up_to(cover, layout, states, k, at)

      word = relabeled([unlabeled; 64], own[lane], inside)
      cover.set(at, k, relabeled(word, ~layout.allowed[at][lane], forbidden))
    }
  }

  prove every state: State { cover.label_in(state) == label_for(layout, states, state) }
  state_count = grid.count(cover.labeled())
  cover.describe()
  if cover.cubes.is_empty() { return none }
  Region {
    state_count,
    example: cover.first_state(inside, 0),
    selectors: cover.cubes.map(selector_of),
  }
}

spec fn label_for(layout: Layout, states: [Row], state: State) -> u8 {
  if not grid.has(layout.allowed, state) { return forbidden }
  if grid.has(states, state) { inside } else { unlabeled }
}

// The states have their labels in the first `k` lanes, and in the next as far as row `end`.
spec fn is_marked_up_to(cover: Cover, layout: Layout, states: [Row], k: Int, end: Int) -> Bool {
  every state: State {
    not labels.is_before(layout.lanes, Int(state) / 512, Int(state) % 512, k, end)
      or cover.label_in(state) == label_for(layout, states, state)
  }
}
