// Holds many masks that don't overlap as one label for each state.
part proofs/labels

import masks
import ./row { Lane, Place, Row }
import ./selector { State }

// The labels of one word's states.
pub type Labels = [u8; 64]

// These mark a state that's in none of the masks, and one that isn't allowed.
pub const unlabeled = u8(0)
pub const forbidden = u8(255)

// No lane is repeated.
pub type Lanes = List<Lane> where every k in 0..it.size { it.find(it[k]) == k }

// A list of Labels leaves out the lanes that have no allowed state in any row.
pub type Layout { pub readonly allowed: [Row], pub readonly lanes: Lanes }
  claim every states in @allowed {
    every lane in 0..8 { states[lane] == 0 or @lanes.has(lane) }
  }

pub fn Layout.new(allowed: [Row]) -> Layout {
  claim result.allowed == allowed

  every_lane: List<Lane> = [0, 1, 2, 3, 4, 5, 6, 7]
  Layout { allowed, lanes: every_lane.filter(lane => allowed.any(states => states[lane] != 0)) }
}

pub fn Layout.word_count(self) -> Size { @allowed.size * @lanes.size }

// The label at a place in row `at`.
pub spec fn label_at(words: [Labels], lanes: Lanes, at: Int, place: Place) -> u8 {
  opaque
  k = lanes.find(place / 64) else return forbidden
  word = words.get(at * lanes.size + k) else return forbidden
  word[place % 64]
}

pub spec fn label_in(words: [Labels], lanes: Lanes, state: State) -> u8 {
  label_at(words, lanes, Int(state) / 512, Int(state) % 512)
}

// Going down each lane in turn, the place comes before row `end` of lane `lanes[k]`.
pub spec fn is_before(lanes: Lanes, at: Int, place: Place, k: Int, end: Int) -> Bool {
  lanes.find(place / 64) is some(j) and (j < k or (j == k and at < end))
}

// Returns a list that gives every state this label.
pub fn Layout.filled(self, label: u8) -> List<Labels> {
  claim every at in 0..@allowed.size {
    every place in 0..512 {
      not @lanes.has(place / 64) or label_at(result, @lanes, at, place) == label
    }
  }

  List.filled(@word_count(), [label; 64])
}

// Returns the labels of row `at`, with a word for each of the lanes.
pub inline fn words_at(words: [Labels], lanes: Lanes, at: Size) -> [Labels] {
  from words

  claim result.size == lanes.size
  claim every place in 0..512 {
    if lanes.find(place / 64) is some(k) {
      label_at(words, lanes, at, place) == result[k][place % 64]
    }
  }

  words.chunk(at, lanes.size)
}

// Returns the labels of lane `lanes[k]` in row `at`.
pub inline fn word_at(words: [Labels], lanes: Lanes, at: Size, k: Size) -> Labels {
  proved require k < lanes.size
  claim every place in 0..512 {
    if place / 64 == lanes[k] { label_at(words, lanes, at, place) == result[place % 64] }
  }

  words[at * lanes.size + k]
}

pub inline fn set_word(edit words: [Labels], lanes: Lanes, at: Size, k: Size, word: Labels) {
  proved require k < lanes.size
  claim every other: Size {
    every place in 0..512 {
      label_at(words, lanes, other, place)
        == if other == at and place / 64 == lanes[k] {
          word[place % 64]
        } else {
          label_at(old words, lanes, other, place)
        }
    }
  }

  words[at * lanes.size + k] = word
}

pub inline fn labels_of(label: fn(masks.Lane64) -> u8) -> Labels {
  claim every k in 0..64 { result[k] == label(k) }

  var made = [unlabeled; 64]
  for k in 0..64 { made[k] = label(k) }
  made
}

pub inline fn states_with(word: Labels, label: u8) -> u64 {
  claim every k in 0..64 { has_bit(result, k) == (word[k] == label) }

  masks.bitmask_x64(k => word[k] == label)
}

pub inline fn relabeled(word: Labels, states: u64, label: u8) -> Labels {
  claim every k in 0..64 {
    result[k] == if has_bit(states, k) { label } else { word[k] }
  }

  labels_of(k => if (states >> k) & 1 == 1 { label } else { word[k] })
}
