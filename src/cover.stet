// Describes each label's states as a short list of selectors, by the method of Minato and Morreale.
//
// The method splits the states on their highest condition. A state needs that condition named if
// turning it over leads to another label. It covers those states first, and then covers the rest
// without the condition, by merging the two halves. All labels go through that together, and so do
// all of the parts that don't have to wait for each other. cover_row.stet does the last nine.
part cover_row, cover_split
part proofs/cover_terms, proofs/cover_solve, proofs/cover_rows, proofs/cover_halves

import masks
import sorted/numbers
import ./grid { is_size }
import ./labels {
  Labels, Lanes, Layout, forbidden, label_at, labels_of, set_word, states_with, unlabeled, word_at,
  words_at,
}
import ./row {
  Lane, Place, Row, Stamp, common, full, has_any, row_conditions, row_of, union, without,
}
import ./selector { Condition, Selector, State, max_conditions, stripes, word_conditions }

// A selector and its label in one word, which sorts by label and then in the order of printing.
// From the top, it has a byte for the label, one for the number of terms, and `on` and `off`.
pub type Cube = u64

pub fn label_of(cube: Cube) -> u8 { u8(cube >> 56) }

pub fn selector_of(cube: Cube) -> Selector {
  Selector { on: u32((cube >> max_conditions) & 0xff_ffff), off: u32(cube & 0xff_ffff) }
}

// A cube gets its number of terms once it has them all.
inline fn counted(cube: Cube) -> Cube { cube | (u64((cube & 0xffff_ffff_ffff).count_ones()) << 48) }

inline fn off_term(condition: Condition) -> u64 { u64(1) << condition }
inline fn on_term(condition: Condition) -> u64 { u64(1) << (max_conditions + condition) }

// The rows from `at` on, which stand for the states that have these higher terms.
data Part { at: Size, terms: Cube }

// Working space, which can be used again and again.
pub type Cover {
  pub readonly lanes: Lanes,
  pub readonly row_count: Size,

  // A part's rows have the states that it must cover, and afterward those that it did. The first
  // `row_count` are the whole problem, and merged parts are stacked after them.
  states: List<Row>,
  labels: List<Labels>,

  // These are stacks too, with a frame for each condition that's being split.
  parts: List<Part>,
  deferred: List<Row>,
  pub readonly cubes: List<Cube>,
}

pub fn Cover.new(layout: Layout) -> Cover {
  claim result.fits(layout)

  row_count = layout.allowed.size
  Cover {
    lanes: layout.lanes,
    row_count,
    states: List.filled(2 * row_count, row.empty),
    labels: List.filled(2 * layout.word_count(), [unlabeled; 64]),
    parts: List.filled(2 * row_count, Part { at: 0, terms: 0 }),
    deferred: [],
    cubes: [],
  }
}

pub spec fn Cover.fits(self, layout: Layout) -> Bool {
  @lanes == layout.lanes and @row_count == layout.allowed.size
}

pub spec fn Cover.label_in(self, state: State) -> u8 {
  if Int(state) / 512 < @row_count { labels.label_in(@labels, @lanes, state) } else { forbidden }
}

pub spec fn is_real(label: u8) -> Bool { label != unlabeled and label != forbidden }

// The states to cover are those that have a label, in the first `k` lanes of the layout, and in the
// next one as far as row `end`. There are none after that.
pub spec fn Cover.is_labeled_up_to(self, k: Int, end: Int) -> Bool {
  @row_count <= @states.size and every at in 0..@row_count {
    every place in 0..512 {
      row.has(@states[at], place)
        == (labels.is_before(@lanes, at, place, k, end)
          and is_real(label_at(@labels, @lanes, at, place)))
    }
  }
}

pub spec fn Cover.is_labeled(self) -> Bool {
  is_size(@row_count) and @is_labeled_up_to(@lanes.size, 0)
}

// The cube's label is that of each allowed state that it matches.
pub spec fn Cover.is_described_by(self, cube: Cube) -> Bool {
  is_real(label_of(cube)) and every state: State {
    not selector_of(cube).matches(state)
      or @label_in(state) == label_of(cube)
      or @label_in(state) == forbidden
  }
}

// Starts afresh. Each word then has to be set, a lane at a time.
pub inline fn Cover.clear(edit self) {
  claim @lanes == old @lanes and @row_count == old @row_count and @is_labeled_up_to(0, 0)

  @states[..@row_count].fill(row.empty)
}

// Sets the labels of lane `lanes[k]` in row `at`.
pub inline fn Cover.set(edit self, at: Size, k: Size, word: Labels) {
  proved require k < @lanes.size, at < @row_count, @is_labeled_up_to(k, at)
  claim @lanes == old @lanes and @row_count == old @row_count and @is_labeled_up_to(k, at + 1)
  claim every state: State {
    is_set = Int(state) / 512 == at and Int(state) % 512 / 64 == @lanes[k]
    @label_in(state)
      == if is_set { word[Int(state) % 512 % 64] } else { (old self).label_in(state) }
  }

  set_word(edit @labels, @lanes, at, k, word)
  @states[at][@lanes[k]] = masks.bitmask_x64(b => (word[b] != unlabeled) & (word[b] != forbidden))
}

// Until `describe` is called, these are the states that have a label.
pub fn Cover.labeled(self) -> [Row] { @states[..@row_count] }

// Returns the lowest state that has this label. It mustn't be lower than `least`.
pub inline fn Cover.first_state(self, label: u8, least: u32) -> u32 {
  claim @label_in(result) == label

  for at in Int(least) / 512..@row_count {
    for k, lane in @lanes {
      found = states_with(word_at(@labels, @lanes, at, k), label)
      if found == 0 { continue }
      return u32(512 * at + 64 * lane + found.trailing_zeros())
    }
  }

  panic("some state has the label")
}

// Each label's cubes match just its states, of those that are allowed.
pub spec fn Cover.is_described(self) -> Bool {
  (every cube in @cubes { @is_described_by(cube) }) and every state: State {
    not is_real(@label_in(state)) or any cube in @cubes { selector_of(cube).matches(state) }
  }
}

// Fills `cubes`, in order. No selector or term can be left out.
pub fn Cover.describe(edit self) {
  proved require @is_labeled()
  claim @lanes == old @lanes and @row_count == old @row_count and @is_described()
  claim every state: State { @label_in(state) == (old self).label_in(state) }

  @cubes.clear()
  spec goal = @goal()
  if @labeled().all(states => states == row.empty) { return }

  proof whole_is_ready(self)
  @parts[0] = Part { at: 0, terms: 0 }
  @cover(
    Frame { start: 0, end: 1, size: @row_count, free_row: @row_count, free_deferred: 0 },
    proof_only(goal),
  )
  proof whole_is_described(old self, @cubes)
  numbers.sort_u64s(edit @cubes)
  prove every state: State { @label_in(state) == (old self).label_in(state) }
}

// The parts from `start` to `end`, which have `size` rows each, and where the stacks are free.
data Frame { start: Size, end: Size, size: Size, free_row: Size, free_deferred: Size }

// Adds sound cubes for all of the parts' states, and leaves in their rows only states that are
// covered.
simd fn Cover.cover(edit self, frame: Frame, goal: ProofOnly<Goal>) {
  proved require @is_ready(goal, frame),
    are_sound(goal, @cubes),
    frame.free_deferred <= @deferred.size
  claim are_sound(goal, @cubes) and extends(@cubes, old @cubes) and @keeps_stacks(old self, frame)
  claim are_finished(
    @cubes,
    old @states,
    @states,
    (old @parts)[frame.start..frame.end],
    frame.size,
    frame.free_row,
  )

  Frame { start, end, size, free_row, free_deferred } = frame
  spec own = @parts[start..end]
  deferred_end = free_deferred + (end - start) * size
  if @deferred.size < deferred_end { @deferred.grow_to(deferred_end, row.empty) }
  if size == 1 {
    cover_rows(
      edit @parts[start..end],
      @lanes,
      @labels,
      edit @states,
      edit @deferred[free_deferred..deferred_end],
      edit @cubes,
      goal,
    )
    return
  }

  half = size / 2
  named = @split_parts(frame, half, deferred_end, goal)
  spec split = self
  if named > 0 {
    @cover(
      Frame { start: end, end: end + named, size: half, free_row, free_deferred: deferred_end },
      goal,
    )
  }

  spec deferred = @deferred[free_deferred..deferred_end]
  proof halves_finish_parts(
    @cubes,
    split.states,
    @states,
    own,
    split.parts[end..end + named],
    half,
    free_row,
  )
  spec clashes = self
  merged = @merge_parts(frame, half, deferred_end, goal)
  spec stacked = self
  spec kept = @parts[start..start + merged]
  if merged > 0 {
    @cover(
      Frame {
        start: end,
        end: end + merged,
        size: half,
        free_row: free_row + merged * half,
        free_deferred,
      },
      goal,
    )
  }

  // A state either clashed, or was covered along with those that did, or went into a merged part.
  proof merged_parts_finish(
    @cubes,
    stacked.states,
    @states,
    kept,
    stacked.parts[end..end + merged],
    half,
    free_row,
  )
  proof all_is_covered(
    clashes.cubes,
    @cubes,
    old @states,
    split.states,
    clashes.states,
    stacked.states,
    deferred,
    own,
    kept,
    half,
    free_row,
  )
  spec covered = @states
  add_to_halves(@parts[start..start + merged], half, edit @states, free_row)
  proof marks_are_covered(
    clashes.cubes, @cubes, clashes.states, covered, @states, own, kept, half, free_row,
  )
}

// Lists the halves that have states that clash from `frame.end` on, and returns how many there are.
inline fn Cover.split_parts(
  edit self,
  frame: Frame,
  half: Size,
  deferred_end: Size,
  goal: ProofOnly<Goal>,
) -> Size {
  spec own = (old @parts)[frame.start..frame.end]
  proved require @is_ready(goal, frame),
    frame.size == 2 * half,
    is_size(half),
    frame.free_deferred <= deferred_end <= @deferred.size
  claim @cubes == old @cubes
    and @labels == old @labels
    and @keeps_stacks(old self, frame)
    and @deferred.size == (old @deferred).size
  claim frame.end + result <= @parts.size and @parts[..frame.end] == (old @parts)[..frame.end]
  claim changes_only(old @states, @states, own, 2 * half, @states.size)
  claim are_deferred(old @states, @states, @deferred[frame.free_deferred..deferred_end], own, half)
  claim can_merge(@labels, @lanes, @deferred[frame.free_deferred..deferred_end], own, half)
  claim are_halves(@states, own, @parts[frame.end..frame.end + result], half)
  claim @is_ready(goal, Frame { ..frame, start: frame.end, end: frame.end + result, size: half })

  Frame { start, end, free_row, free_deferred, .. } = frame
  find_clashes(
    @parts[start..end],
    half,
    @lanes,
    @labels,
    edit @deferred[free_deferred..deferred_end],
  )
  spec clashes = @deferred[free_deferred..deferred_end]
  named = split(
    @parts[..end][start..],
    half,
    edit @states,
    edit @deferred[free_deferred..deferred_end],
    edit @parts[end..],
  )
  proof splitting_defers(
    goal,
    @labels,
    @lanes,
    old @states,
    @states,
    clashes,
    @deferred[free_deferred..deferred_end],
    own,
    half,
  )
  proof halves_are_ready(
    goal,
    @labels,
    @lanes,
    old @states,
    @states,
    clashes,
    @deferred[free_deferred..deferred_end],
    own,
    @parts[end..end + named],
    half,
    free_row,
  )
  named
}

// Moves to the front the parts that have deferred states still to cover, lists their merged halves
// from `frame.end` on, and returns how many there are.
inline fn Cover.merge_parts(
  edit self,
  frame: Frame,
  half: Size,
  deferred_end: Size,
  goal: ProofOnly<Goal>,
) -> Size {
  spec own = (old @parts)[frame.start..frame.end]
  spec deferred = (old @deferred)[frame.free_deferred..deferred_end]
  proved require frame.start <= frame.end <= @parts.size,
    frame.free_deferred <= deferred_end <= @deferred.size,
    is_size(half),
    is_size(2 * half)
  proved require are_below(own, 2 * half, frame.free_row),
    are_views(goal, @labels, @lanes, own, 2 * half),
    can_merge(@labels, @lanes, deferred, own, half)
  claim @cubes == old @cubes and @deferred == old @deferred and @keeps_stacks(old self, frame)
  claim frame.start + result <= frame.end and frame.end + result <= @parts.size
  claim are_same_below(old @states, @states, frame.free_row)
  claim are_kept(
    old @states,
    @states,
    deferred,
    own,
    @parts[frame.start..frame.start + result],
    half,
    frame.free_row,
  )
  claim are_merged(
    @parts[frame.start..frame.start + result],
    @parts[frame.end..frame.end + result],
    half,
    frame.free_row,
  )
  claim are_ready(goal, @labels, @lanes, @states, @parts[frame.end..frame.end + result], half)
  claim every part in @parts[frame.end..frame.end + result] {
    part.at + half <= frame.free_row + result * half
  }

  Frame { start, end, free_row, free_deferred, .. } = frame
  merged = keep_unfinished(
    edit @parts[start..end],
    half,
    @deferred[free_deferred..deferred_end],
    edit @states,
    free_row,
  )
  spec kept = @parts[start..start + merged]
  stack_halves(
    @parts[..end][start..start + merged],
    half,
    @lanes,
    edit @labels,
    free_row,
    edit @parts[end..],
  )
  proof merged_parts_are_ready(
    goal,
    old @labels,
    @labels,
    @lanes,
    old @states,
    @states,
    deferred,
    own,
    kept,
    @parts[end..end + merged],
    half,
    free_row,
  )
  merged
}
