// Describes one set of states as a difference is described, by selectors and an example.
import ./cover { Cover, selector_of }
import ./grid
import ./labels { Layout, forbidden, relabeled, unlabeled }
import ./row { Row }
import ./selector { Selector, State }

// The example is the lowest state. The selectors may also match states outside the layout.
pub data Region { state_count: Int, example: State, selectors: List<Selector> }

const inside = u8(1)

// Looks only at the states that the layout allows, and returns none if the set has none of those.
pub simd fn describe(layout: Layout, states: [Row]) -> Region? {
  require states.is_empty() or states.size == layout.allowed.size

  if states.all(own => own == row.empty) { return none }
  var space = Cover.new(layout)
  space.clear()
  for k, lane in layout.lanes {
    for at, own in states {
      word = relabeled([unlabeled; 64], own[lane], inside)
      space.set(at, k, relabeled(word, ~layout.allowed[at][lane], forbidden))
    }
  }

  state_count = grid.count(space.labeled())
  if state_count == 0 { return none }
  space.describe()
  Region {
    state_count,
    example: space.first_state(inside, 0),
    selectors: space.cubes.map(selector_of),
  }
}
