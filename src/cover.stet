// Describes each label's states as a short list of selectors, by the method of Minato and Morreale.
//
// The method splits the states on their highest condition. A state needs that condition named if
// turning it over leads to another label. It covers those states first, and then covers the rest
// without the condition, by merging the two halves. All labels go through that together, and so do
// all of the parts that don't have to wait for each other. cover_row.stet does the last nine.
part cover_row, proofs/cover_solve

import masks
import ./labels { Labels, Layout, forbidden, labels_of, states_with, unlabeled }
import ./row {
  Lane, Place, Row, Stamp, common, full, has_any, row_conditions, row_of, union, without,
}
import ./selector { Condition, Selector, max_conditions, stripes, word_conditions }

// A selector and its label in one word, which sorts by label and then in the order of printing.
// From the top, it has a byte for the label, one for the number of terms, and `on` and `off`.
pub type Cube = u64

pub fn label_of(cube: Cube) -> u8 { u8(cube >> 56) }

pub fn selector_of(cube: Cube) -> Selector {
  Selector { on: u32((cube >> max_conditions) & 0xff_ffff), off: u32(cube & 0xff_ffff) }
}

// A cube gets its number of terms once it has them all.
inline fn counted(cube: Cube) -> Cube { cube | (u64((cube & 0xffff_ffff_ffff).count_ones()) << 48) }

inline fn off_term(condition: Condition) -> u64 { u64(1) << condition }
inline fn on_term(condition: Condition) -> u64 { u64(1) << (max_conditions + condition) }

// The rows from `at` on, which stand for the states that have these higher terms.
data Part { at: Size, terms: Cube }

// Working space, which can be used again and again.
pub type Cover {
  lanes: List<Lane>,
  row_count: Size,

  // A part's rows have the states that it must cover, and afterward those that it did. The first
  // `row_count` are the whole problem, and merged parts are stacked after them.
  states: List<Row>,
  labels: List<Labels>,

  // These are stacks too, with a frame for each condition that's being split.
  parts: List<Part>,
  deferred: List<Row>,
  pub cubes: List<Cube>,
}

pub fn Cover.new(layout: Layout) -> Cover {
  row_count = layout.allowed.size
  Cover {
    lanes: layout.lanes,
    row_count,
    states: List.filled(2 * row_count, row.empty),
    labels: List.filled(2 * layout.word_count(), [unlabeled; 64]),
    parts: List.filled(2 * row_count, Part { at: 0, terms: 0 }),
    deferred: [],
    cubes: [],
  }
}

// Labels every state. `word` is given a row, a lane and their place in the layout.
pub inline fn Cover.label(edit self, word: fn(Size, Lane, Size) -> Labels) {
  @states[..@row_count].fill(row.empty)
  for place, lane in @lanes {
    for at in 0..@row_count {
      made = word(at, lane, at * @lanes.size + place)
      @labels[at * @lanes.size + place] = made
      @states[at][lane] = masks.bitmask_x64(k => (made[k] != unlabeled) & (made[k] != forbidden))
    }
  }
}

// Until `describe` is called, these are the states that have a label.
pub fn Cover.labeled(self) -> [Row] { @states[..@row_count] }

// Returns the lowest state that has this label. It mustn't be lower than `least`.
pub inline fn Cover.first_state(self, label: u8, least: u32) -> u32 {
  for at in Int(least) / 512..@row_count {
    for place, lane in @lanes {
      found = states_with(@labels[at * @lanes.size + place], label)
      if found != 0 { return u32(512 * at + 64 * lane + found.trailing_zeros()) }
    }
  }

  panic("some state has the label")
}

// Fills `cubes`, in no order. Each label's match just its states, of those that are allowed, and no
// selector or term can be left out.
pub fn Cover.describe(edit self) {
  @cubes.clear()
  if @labeled().all(states => states == row.empty) { return }
  @parts[0] = Part { at: 0, terms: 0 }
  @cover(Frame { start: 0, end: 1, size: @row_count, free_row: @row_count, free_deferred: 0 })
}

// The parts from `start` to `end`, which have `size` rows each, and where the stacks are free.
data Frame { start: Size, end: Size, size: Size, free_row: Size, free_deferred: Size }

simd fn Cover.cover(edit self, frame: Frame) {
  Frame { start, end, size, free_row, free_deferred } = frame
  deferred_end = free_deferred + (end - start) * size
  if @deferred.size < deferred_end { @deferred.grow_to(deferred_end, row.empty) }
  if size == 1 {
    cover_rows(
      edit @parts[start..end],
      @lanes,
      @labels,
      edit @states,
      edit @deferred[free_deferred..deferred_end],
      edit @cubes,
    )
    return
  }

  half = size / 2
  find_clashes(@parts[start..end], half, @lanes, @labels, edit @deferred[free_deferred..])
  named = split(
    @parts[..end][start..],
    half,
    edit @states,
    edit @deferred[free_deferred..],
    edit @parts[end..],
  )
  if named > 0 {
    @cover(Frame {
      start: end,
      end: end + named,
      size: half,
      free_row,
      free_deferred: deferred_end,
    })
  }

  merged = keep_unfinished(
    edit @parts[start..end],
    half,
    @deferred[free_deferred..],
    edit @states,
    free_row,
  )
  if merged == 0 { return }
  width = half * @lanes.size
  for k in 0..merged {
    part = @parts[start + k]
    @parts[end + k] = Part { at: free_row + k * half, terms: part.terms }
    merge_labels(edit @labels, part.at * @lanes.size, free_row * @lanes.size + k * width, width)
  }

  @cover(Frame {
    start: end,
    end: end + merged,
    size: half,
    free_row: free_row + merged * half,
    free_deferred,
  })

  add_to_halves(@parts[start..start + merged], half, edit @states[..free_row], @states[free_row..])
}

// `deferred` has a pair of rows for each row of a half. This sets the first to the places at which
// the two halves have different labels.
simd fn find_clashes(
  parts: [Part],
  half: Size,
  lanes: [Lane],
  words: [Labels],
  edit deferred: [Row],
) {
  var next = 0
  for part in parts {
    var at = part.at * lanes.size
    for _ in 0..half {
      edit clashes = deferred[next]
      for lane in lanes {
        off = words[at]
        on = words[at + half * lanes.size]
        clashes[lane] =
          masks.bitmask_x64(k => (off[k] != on[k]) & (max(off[k], on[k]) != forbidden))
        at += 1
      }

      next += 2
    }
  }
}

// Moves the states that don't clash to `deferred`, and lists the halves that have any left.
simd fn split(
  parts: [Part],
  half: Size,
  edit states: [Row],
  edit deferred: [Row],
  edit halves: [Part],
) -> Size {
  condition = row_conditions + half.trailing_zeros()
  var next = 0, count = 0
  for part in parts {
    var any_off = row.empty, any_on = row.empty
    for at in part.at..part.at + half {
      var clashes = deferred[next], off = states[at], on = states[at + half]
      deferred[next] = without(off, clashes)
      deferred[next + 1] = without(on, clashes)
      off = common(off, clashes)
      on = common(on, clashes)
      states[at] = off
      states[at + half] = on
      any_off = union(any_off, off)
      any_on = union(any_on, on)
      next += 2
    }

    // An empty half is overwritten, since a branch here couldn't be predicted.
    halves[count] = Part { at: part.at, terms: part.terms | off_term(condition) }
    count += Int(has_any(any_off))
    halves[count] = Part { at: part.at + half, terms: part.terms | on_term(condition) }
    count += Int(has_any(any_on))
  }

  count
}

// Moves to the front the parts that have deferred states still to cover, and returns how many there
// are. Stacks those states from `free_row` on, with their halves merged.
simd fn keep_unfinished(
  edit parts: [Part],
  half: Size,
  deferred: [Row],
  edit states: [Row],
  free_row: Size,
) -> Size {
  var next = 0, count = 0
  for k in 0..parts.size {
    part = parts[k]
    var any = row.empty, to = free_row + count * half
    for at in part.at..part.at + half {
      rest =
        union(without(deferred[next], states[at]), without(deferred[next + 1], states[at + half]))
      states[to] = rest
      any = union(any, rest)
      next += 2
      to += 1
    }

    parts[count] = part
    count += Int(has_any(any))
  }

  count
}

// A state that isn't allowed goes along with any label.
inline fn merge_labels(edit words: [Labels], from: Size, to: Size, width: Size) {
  for at in 0..width {
    off = words[from + at]
    on = words[from + width + at]
    words[to + at] = labels_of(k => {
      if (off[k] != on[k]) & (max(off[k], on[k]) != forbidden) {
        unlabeled
      } else {
        min(off[k], on[k])
      }
    })
  }
}

inline fn add_to_halves(parts: [Part], half: Size, edit states: [Row], covered: [Row]) {
  var next = 0
  for part in parts {
    for at in part.at..part.at + half {
      states[at] = union(states[at], covered[next])
      states[at + half] = union(states[at + half], covered[next])
      next += 1
    }
  }
}
