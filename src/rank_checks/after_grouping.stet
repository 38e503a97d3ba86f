// The second of `shorten`'s two checks of ranks: grouping changed no rank between rivals.
//
// Grouping keeps every declaration, but may swap two where no allowed state shows it. Most pairs
// of rivals plainly haven't changed places. suspects.stet finds the rest, and they're compared here
// in every state. One property can have thousands of them, so its stack is subtracted just once.
part proofs/after_grouping

import parallel
import ./suspects { Suspects, leads }
import ../cascade { Cascade, Entry, is_above, is_stack_of }
import ../contest { Contest }
import ../grouping/reach
import ../meaning { have_same_ranks, is_allowed, ranks_higher }
import ../rivals { Families, Rivals }
import ../row { Place, Row, union, without }
import ../selector { State }
import ../sheet { Property, Sheet, Style }
import ../space { Block, Shape, Space }

// `after` is refused unless each family's declarations have the selectors that they had.
pub fn are_kept(before: Sheet, after: Sheet) -> Bool {
  require after.styles == before.styles, after.properties == before.properties
  claim if result { have_same_ranks(before, after) }

  rivals = Rivals.new(before.properties)
  if rivals.is_empty() { return true }
  lists = Lists {
    before,
    after,
    was: Cascade.new(before),
    now: Cascade.new(after),
    states: reach.space_for(before),
    rivals,
  }

  if not lists.now.stacks.all((key, _) => lists.was.stacks.has(key)) { return false }
  families = lists.rivals.families(lists.was)
  verdicts = parallel.filled_by(
    families.size,
    at => lists.rank_alike(families.key_at(at).0, families.value_at(at)),
  )

  if verdicts.has(false) { return false }

  proof families_keep_ranks(lists, families)
  true
}

data Lists {
  before: read Sheet,
  after: read Sheet,
  was: Cascade,
  now: Cascade,
  states: Space,
  rivals: Rivals,
}

// Checks the members of one family in one style.
fn Lists.rank_alike(self, style: Style, members: [Property]) -> Bool {
  proved require @is_valid()
  claim if result { @keeps(style, members) }

  found = suspects.find(@states, @rivals, @was, @now, style, members) else return false
  for at in 0..found.size {
    invariant every done in 0..at {
      is_kept(@before, @after, style, found.key_at(done), found.value_at(done).keys())
    }

    // Each version's layers are found by a binary search of the property's stack in that version.
    (own, rivals) = (found.key_at(at), found.value_at(at).keys())
    proof stack_is_sorted(@before, style, own, @was.stack_at(style, own))
    proof stack_is_sorted(@after, style, own, @now.stack_at(style, own))
    was = Matchup.new(@states, @was, style, own, rivals)
    now = Matchup.new(@states, @now, style, own, rivals)
    if not stand_alike(@states, was, now) { return false }
    proof standing_keeps_ranks(self, style, own, rivals, was, now)
  }

  proof suspects_are_enough(self, style, members, found)
  true
}

// One of a rival's entries. It ranks below the first `above` of the property's own, and above the
// rest.
data Layer { shape: Shape, above: Size }

// One style's stacks for a property, and for the rivals that it's compared with.
data Matchup { own: List<Shape>, rivals: List<List<Layer>> }

fn Matchup.new(
  states: Space,
  ranked: Cascade,
  style: Style,
  own: Property,
  rivals: [Property],
) -> Matchup {
  proved require is_sorted(ranked.stack_at(style, own))
  claim result.is_of(states, ranked, style, own, rivals)

  stack = ranked.stack(style, own)
  Matchup {
    own: stack.map(entry => states.shape(entry.selector)),
    rivals: rivals.map(rival => layers(states, ranked.stack(style, rival), stack)),
  }
}

fn layers(states: Space, rival: [Entry], own: [Entry]) -> List<Layer> {
  proved require is_sorted(own)
  claim are_layers_of(states, rival, own, result)

  rival.map(entry => Layer {
    shape: states.shape(entry.selector),
    above: own.partition_point(other => not is_above(entry, other)),
  })
}

simd fn stand_alike(states: Space, was: Matchup, now: Matchup) -> Bool {
  claim if result {
    every block in states.blocks { agree_in(block, was, now, was.rivals.size) }
  }

  var left_before = List.filled(was.own.size + 1, row.empty)
  var left_after = List.filled(now.own.size + 1, row.empty)
  for block in states.blocks {
    subtract(block, was.own, edit left_before)
    subtract(block, now.own, edit left_after)
    for at, rival in was.rivals {
      invariant agree_in(block, was, now, at)

      if standing(block, was.own, rival, left_before)
          != standing(block, now.own, now.rivals[at], left_after) {
        return false
      }
    }
  }

  true
}

// Sets `left[n]` to the allowed places that none of the first n shapes matches.
inline fn subtract(block: Block, own: [Shape], edit left: [Row]) {
  require left.size == own.size + 1
  claim are_left(block, own, left, own.size)

  left[0] = block.allowed
  for at, shape in own { left[at + 1] = shape.in_block(block).outside(left[at]) }
}

// The places at which a property and its rival are both set, by how the rival ranks.
data Standing { higher: Row, lower: Row }

inline fn standing(block: Block, own: [Shape], rival: [Layer], left: [Row]) -> Standing {
  proved require left.size == own.size + 1, are_left(block, own, left, own.size)
  claim every place in 0..512 {
    row.has(result.higher, place) == is_higher(block, place, own, rival)
      and row.has(result.lower, place) == is_lower(block, place, own, rival)
  }

  var matched = row.empty, led = row.empty
  for done, layer in rival {
    invariant every place in 0..512 {
      row.has(matched, place) == is_matched(block, place, rival, done)
        and row.has(led, place) == is_led(block, place, own, rival, done)
    }

    stamp = layer.shape.in_block(block)
    matched = union(matched, stamp.inside(block.allowed))
    led = union(led, stamp.inside(left[layer.above]))
  }

  Standing { higher: without(led, left[own.size]), lower: without(matched, led) }
}
