part of labels

pub proof fn unused_lanes_are_forbidden(words: [Labels], lanes: Lanes, at: Int, place: Place) {
  about label_at(words, lanes, at, place)
  claim lanes.has(place / 64) or label_at(words, lanes, at, place) == forbidden
}
