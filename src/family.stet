// Checks that a list ranks related properties as its original does, whatever order its rules are
// in.
//
// A family is a property, its stem, and the parts whose names extend that one's. A stem can have
// thousands of parts, so its stack is subtracted just once for them all.
part proofs/family

import ./cascade { Cascade, Entry, is_stack_of }
import ./contest { Contest, is_above }
import ./meaning { have_same_ranks, is_allowed, ranks_higher }
import ./related
import ./row { Place, Row, union, without }
import ./selector { State }
import ./sheet { Property, Sheet, Style }
import ./space { Block, Shape, Space }
import ./survey { Survey }

pub fn rank_alike(before: Survey, after: Sheet) -> Bool {
  require after.styles == before.sheet.styles, after.properties == before.sheet.properties
  claim if result { have_same_ranks(before.sheet, after) }

  parts_by_stem = related.parts(after.properties)
  if parts_by_stem.all(parts => parts.is_empty()) { return true }
  ranked_after = Cascade.new(after)
  for stem, parts in parts_by_stem {
    invariant every done in 0..stem {
      every style in 0..after.styles.size {
        is_kept(before.sheet, after, style, done, parts_by_stem[done])
      }
    }

    if parts.is_empty() { continue }
    for style in 0..after.styles.size {
      invariant every done in 0..style { is_kept(before.sheet, after, done, stem, parts) }

      // Each version's layers are found by a binary search of its own stem.
      proof stack_is_sorted(before.sheet, style, stem, before.ranked.stack_at(style, stem))
      proof stack_is_sorted(after, style, stem, ranked_after.stack_at(style, stem))
      was = Family.new(before.space, before.ranked, style, stem, parts)
      now = Family.new(before.space, ranked_after, style, stem, parts)
      if not stand_alike(before.space, was, now) { return false }
      proof standing_keeps_ranks(before, after, ranked_after, style, stem, parts, was, now)
    }
  }

  proof families_keep_ranks(before.sheet, after, parts_by_stem)
  true
}

// One of a part's entries. It ranks below the first `above` of the stem's, and above the rest.
data Layer { shape: Shape, above: Size }

// One style's stacks for a family.
data Family { stem: List<Shape>, parts: List<List<Layer>> }

fn Family.new(
  states: Space,
  ranked: Cascade,
  style: Style,
  stem: Property,
  parts: [Property],
) -> Family {
  proved require is_sorted(ranked.stack_at(style, stem))
  claim result.is_of(states, ranked, style, stem, parts)

  stack = ranked.stack(style, stem)
  Family {
    stem: stack.map(entry => states.shape(entry.selector)),
    parts: parts.map(part => layers(states, ranked.stack(style, part), stack)),
  }
}

fn layers(states: Space, part: [Entry], stem: [Entry]) -> List<Layer> {
  proved require is_sorted(stem)
  claim are_layers_of(states, part, stem, result)

  part.map(entry => Layer {
    shape: states.shape(entry.selector),
    above: stem.partition_point(other => not is_above(entry, other)),
  })
}

simd fn stand_alike(states: Space, was: Family, now: Family) -> Bool {
  claim if result {
    every block in states.blocks { agree_in(block, was, now, was.parts.size) }
  }

  var left_before = List.filled(was.stem.size + 1, row.empty)
  var left_after = List.filled(now.stem.size + 1, row.empty)
  for block in states.blocks {
    subtract(block, was.stem, edit left_before)
    subtract(block, now.stem, edit left_after)
    for at, part in was.parts {
      invariant agree_in(block, was, now, at)

      if standing(block, was.stem, part, left_before)
          != standing(block, now.stem, now.parts[at], left_after) {
        return false
      }
    }
  }

  true
}

// Sets `left[n]` to the allowed places that none of the first n shapes matches.
inline fn subtract(block: Block, stem: [Shape], edit left: [Row]) {
  require left.size == stem.size + 1
  claim are_left(block, stem, left, stem.size)

  left[0] = block.allowed
  for at, shape in stem { left[at + 1] = shape.in_block(block).outside(left[at]) }
}

// The places at which a part and its stem are both set, by how the part ranks.
data Standing { higher: Row, lower: Row }

inline fn standing(block: Block, stem: [Shape], part: [Layer], left: [Row]) -> Standing {
  proved require left.size == stem.size + 1, are_left(block, stem, left, stem.size)
  claim every place in 0..512 {
    row.has(result.higher, place) == is_higher(block, place, stem, part)
      and row.has(result.lower, place) == is_lower(block, place, stem, part)
  }

  var matched = row.empty, led = row.empty
  for done, layer in part {
    invariant every place in 0..512 {
      row.has(matched, place) == is_matched(block, place, part, done)
        and row.has(led, place) == is_led(block, place, stem, part, done)
    }

    stamp = layer.shape.in_block(block)
    matched = union(matched, stamp.inside(block.allowed))
    led = union(led, stamp.inside(left[layer.above]))
  }

  Standing { higher: without(led, left[stem.size]), lower: without(matched, led) }
}
