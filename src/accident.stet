// Finds the states in which two styles differ only because they rank the same rules differently.
import ./alike { mix }
import ./cascade { Entry }
import ./grid { for_each_row }
import ./row { Row, Stamp, union }
import ./sheet { Property, Style }
import ./survey { Survey }

// One style's view of a property. Entries are twins, and have the same kind, if they have the same
// selector and value.
pub type Ranking {
  winners: [Entry],
  kinds: List<Size>,

  // For each kind, its position among the winners, or else `dead` or `missing`.
  ranks: List<Int>,
}

const missing = -1
const dead = Int.max_value()

pub fn rankings(survey: Survey, property: Property, styles: [Style]) -> List<Ranking> {
  // Winners come first, so that their kinds are numbered before any that wins for no style.
  var entries = List<read Entry>()
  for style in styles {
    for entry in survey.winners(style, property).entries { entries.push(entry) }
  }

  winner_count = entries.size
  for style in styles {
    for entry in survey.ranked.stack(style, property) { entries.push(entry) }
  }

  var kinds = alike.firsts(
    entries,
    entry => mix(entry.selector.word(), mix(0, u64(entry.value))),
    (a, b) => a.selector == b.selector and a.value == b.value,
  )
  var kind_count = 0
  for at in 0..kinds.size {
    first = kinds[at]
    if first >= winner_count { continue }
    kinds[at] = if first == at { kind_count } else { kinds[first] }
    kind_count += Int(first == at)
  }

  var made = List<Ranking>(), next_winner = 0, next_entry = winner_count
  for style in styles {
    winners = survey.winners(style, property).entries[..]
    stack_size = survey.ranked.stack(style, property).size
    own = kinds[next_winner..next_winner + winners.size]
    var ranks = List.filled(kind_count, missing)
    for kind in kinds[next_entry..next_entry + stack_size] {
      if kind < kind_count { ranks[kind] = dead }
    }

    for rank, kind in own { ranks[kind] = rank }
    made.push(Ranking { winners, kinds: copy own, ranks })
    next_winner += winners.size
    next_entry += stack_size
  }

  made
}

// Of the states in which the styles differ, returns those in which each style has a twin of the
// other's winner. It may add some in which they don't differ. There are no rows if it finds none.
pub fn states(allowed: [Row], left: Ranking, right: Ranking) -> List<Row> {
  var twinned = List<(Size, Int)>()
  for rank, kind in left.kinds {
    if right.ranks[kind] != missing { twinned.push((rank, right.ranks[kind])) }
  }

  // Each of two such winners outranks the other's twin, which few pairs do.
  var in_left = List.filled(left.kinds.size, false), in_right = List.filled(right.kinds.size, false)
  var start = 0
  for rank, kind in right.kinds {
    winner = right.winners[rank]
    while start < twinned.size and twinned[start].1 <= rank { start += 1 }
    for (left_rank, twin_rank) in twinned[start..] {
      if left_rank >= left.ranks[kind] { break }
      other = left.winners[left_rank]
      if twin_rank > rank
          and other.value != winner.value
          and other.selector.overlaps(winner.selector) {
        in_left[left_rank] = true
        in_right[rank] = true
      }
    }
  }

  if not in_left.has(true) { return [] }
  won_by(won_by(copy allowed, left.winners, in_left), right.winners, in_right)
}

// Returns those of the states that a chosen entry wins.
simd fn won_by(take unclaimed: List<Row>, stack: [Entry], is_chosen: [Bool]) -> List<Row> {
  last = is_chosen.find_last(true) else -1
  var won = List.filled(unclaimed.size, row.empty)
  for rank, entry in stack[..last + 1] {
    if not is_chosen[rank] {
      grid.remove(edit unclaimed, entry.selector)
      continue
    }

    stamp = Stamp.new(entry.selector)
    for_each_row(entry.selector, won.size, at => {
      won[at] = union(won[at], stamp.inside(unclaimed[at]))
      unclaimed[at] = stamp.outside(unclaimed[at])
    })
  }

  won
}
