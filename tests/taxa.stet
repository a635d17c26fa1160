// Taxonomies for the other tests to ask about.
import random
import ./samples { Shape }

//    -5      1
//            |
//            40
//          /    \
//       500      10090
//      /   \
//   9596   9605
//    |      |
//   9598   9606
pub const rows: List<(Int, Int?)> = [
  (9606, 9605),
  (1, 1),
  (9605, 500),
  (9598, 9596),
  (9596, 500),
  (500, 40),
  (10090, 40),
  (40, 1),
  (-5, none),
]

// A numbered forest, and the rows that say the same in ids.
pub data Sample<Id: Owned + Copy> {
  parents: List<Int?>,
  ids: List<Id>,  // Each node's id. They're in order.
  rows: List<(Id, Id?)>,
}

// A forest of the given shape. Its rows are shuffled, and some are repeated in other words.
pub fn sample<Id: Key + Ordered + Owned + Copy>(
  shape: Shape,
  size: Size,
  seed: Int,
  id_for: fn(Int) -> Id,
) -> Sample<Id> {
  parents = samples.forest(shape, size, seed)
  ids = List.filled_by(size, id_for).sorted()

  var rng = random.new(seed), written = List<(Id, Id?)>()
  for node in List.filled_by(size, node => node) + samples.pick(edit rng, parents, size / 4) {
    parent = parents[node] else if rng.chance(0.5) { node } else { none }
    written.push((ids[node], parent.map(number => ids[number])))
  }

  rng.shuffle(edit written)
  Sample { parents, ids, rows: written }
}

// These give a different id for each number. The first scatters them over all of the Ints.
pub fn sparse_id(number: Int) -> Int { number *% 0x61c8_8646_80b5_83eb }

pub fn text_id(number: Int) -> Text {
  if number == 0 { "" } else { ["a", "B", "é", " "][number % 4] + "{number / 4}" }
}

// The id of an answer from the model.
pub fn Sample.id(self, node: Int?) -> Id? { @ids[try node] }
