part of labels

pub proof fn unused_lanes_are_forbidden(words: [Labels], lanes: Lanes, at: Int, place: Place) {
  about label_at(words, lanes, at, place)
  claim lanes.has(place / 64) or label_at(words, lanes, at, place) == forbidden

  unfold label_at(words, lanes, at, place)
}

proof fn words_are_apart(width: Int, at: Int, k: Int, other: Int, j: Int) {
  require 0 <= k < width, 0 <= j < width
  claim (at * width + k == other * width + j) == (at == other and k == j)
}

pub proof fn allowed_lanes_are_used(layout: Layout, state: State) {
  claim if grid.has(layout.allowed, state) { layout.lanes.has(Int(state) % 512 / 64) }
}
