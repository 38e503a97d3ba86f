// Checks that a list ranks related properties as its original does, whatever order its rules are
// in.
//
// A family is a property, its stem, and the parts whose names extend that one's. A stem can have
// thousands of parts, so its stack is subtracted just once for them all.
import ./cascade { Cascade, Entry }
import ./contest { is_above }
import ./meaning { have_same_ranks }
import ./related
import ./row { Row, union, without }
import ./sheet { Property, Sheet, Style }
import ./space { Block, Shape, Space }
import ./survey { Survey }

pub fn rank_alike(before: Survey, after: Sheet) -> Bool {
  require after.styles == before.sheet.styles, after.properties == before.sheet.properties
  claim if result { have_same_ranks(before.sheet, after) }

  parts_by_stem = related.parts(after.properties)
  if parts_by_stem.all(parts => parts.is_empty()) { return true }
  ranked_after = Cascade.new(after)
  for stem, parts in parts_by_stem {
    if parts.is_empty() { continue }
    for style in 0..after.styles.size {
      was = Family.new(before.space, before.ranked, style, stem, parts)
      now = Family.new(before.space, ranked_after, style, stem, parts)
      if not stand_alike(before.space, was, now) { return false }
    }
  }

  true
}

// One of a part's entries. It ranks below the first `above` of the stem's, and above the rest.
data Layer { shape: Shape, above: Size }

// One style's stacks for a family.
data Family { stem: List<Shape>, parts: List<List<Layer>> }

fn Family.new(
  states: Space,
  ranked: Cascade,
  style: Style,
  stem: Property,
  parts: [Property],
) -> Family {
  stack = ranked.stack(style, stem)
  Family {
    stem: stack.map(entry => states.shape(entry.selector)),
    parts: parts.map(part => layers(states, ranked.stack(style, part), stack)),
  }
}

fn layers(states: Space, part: [Entry], stem: [Entry]) -> List<Layer> {
  part.map(entry => Layer {
    shape: states.shape(entry.selector),
    above: stem.partition_point(other => not is_above(entry, other)),
  })
}

simd fn stand_alike(states: Space, was: Family, now: Family) -> Bool {
  var left_before = List.filled(was.stem.size + 1, row.empty)
  var left_after = List.filled(now.stem.size + 1, row.empty)
  for block in states.blocks {
    subtract(block, was.stem, edit left_before)
    subtract(block, now.stem, edit left_after)
    for at, part in was.parts {
      if standing(block, part, left_before) != standing(block, now.parts[at], left_after) {
        return false
      }
    }
  }

  true
}

// Sets `left[n]` to the allowed places that none of the first n shapes matches.
inline fn subtract(block: Block, stem: [Shape], edit left: [Row]) {
  left[0] = block.allowed
  for at, shape in stem { left[at + 1] = shape.in_block(block).outside(left[at]) }
}

// The places at which a part and its stem are both set, by how the part ranks.
data Standing { higher: Row, lower: Row }

inline fn standing(block: Block, part: [Layer], left: [Row]) -> Standing {
  var matched = row.empty, led = row.empty
  for layer in part {
    stamp = layer.shape.in_block(block)
    matched = union(matched, stamp.inside(block.allowed))
    led = union(led, stamp.inside(left[layer.above]))
  }

  Standing { higher: without(led, left[left.size - 1]), lower: without(matched, led) }
}
