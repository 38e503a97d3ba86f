// Holds many masks that don't overlap as one label for each state.
import masks
import ./row { Lane, Row }

// The labels of one word's states.
pub type Labels = [u8; 64]

// These mark a state that's in none of the masks, and one that isn't allowed.
pub const unlabeled = u8(0)
pub const forbidden = u8(255)

// A list of Labels leaves out the lanes that have no allowed state in any row.
pub type Layout { pub readonly allowed: [Row], pub readonly lanes: List<Lane> }

pub fn Layout.new(allowed: [Row]) -> Layout {
  every_lane: List<Lane> = [0, 1, 2, 3, 4, 5, 6, 7]
  Layout { allowed, lanes: every_lane.filter(lane => allowed.any(states => states[lane] != 0)) }
}

pub fn Layout.word_count(self) -> Size { @allowed.size * @lanes.size }

pub inline fn labels_of(label: fn(masks.Lane64) -> u8) -> Labels {
  var made = [unlabeled; 64]
  for k in 0..64 { made[k] = label(k) }
  made
}

pub inline fn states_with(word: Labels, label: u8) -> u64 {
  masks.bitmask_x64(k => word[k] == label)
}

pub inline fn relabeled(word: Labels, states: u64, label: u8) -> Labels {
  labels_of(k => if (states >> k) & 1 == 1 { label } else { word[k] })
}
