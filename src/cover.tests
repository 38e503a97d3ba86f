import random
import ./grid
import ./model
import ./plain/cover as plain
import ./plain/sets

test "each label gets the plain version's selectors" (seed: u64) {
  sheet = model.wide_sheet(seed)
  allowed = sheet.allowed()
  rows = grid.rows_of(allowed)
  var rng = random.new(seed)
  var unclaimed = copy allowed
  var regions = List.filled(4, sets.blank(allowed))
  for rule in sheet.rules {
    sets.move_to(edit unclaimed, edit regions[rng.below(4)], rule.selector)
  }

  layout = Layout.new(rows)
  var cover = Cover.new(layout)
  for _ in 0..2 {
    cover.clear()
    for k, lane in layout.lanes {
      for at, states in rows {
        var word = labels.relabeled([forbidden; 64], states[lane], unlabeled)
        for label, region in regions {
          word = labels.relabeled(word, region.words[8 * at + lane], u8(label))
        }

        cover.set(at, k, word)
      }
    }

    cover.describe()
    for label in 1..4 {
      own = cover.cubes.filter(cube => label_of(cube) == label)
      expect own.map(selector_of) == plain.describe(regions[label], allowed)
      if sets.first(regions[label]) is some(state) {
        expect cover.first_state(u8(label), 0) == state
      }
    }

    regions.reverse()
  }
}
