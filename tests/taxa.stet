// Taxonomies for the other tests to ask about.
import random
import ./samples { Shape }

//    -5      1
//            |
//            40
//          /    \
//       500      10090
//      /   \
//   9596   9605
//    |      |
//   9598   9606
pub const rows: List<(Int, Int?)> = [
  (9606, 9605),
  (1, 1),
  (9605, 500),
  (9598, 9596),
  (9596, 500),
  (500, 40),
  (10090, 40),
  (40, 1),
  (-5, none),
]

pub const aliases: List<(Int, Int)> = [(70, 71), (71, 9606), (41, 40)]

// "Felidae" has to be given as an alias.
pub const cat_rows: List<(Text, Text?)> = [
  ("lion", "Felidae"),
  ("Lynx", "cats"),
  ("cats", ""),
  ("", none),
]

// A numbered forest, and the rows and aliases that say the same in ids.
pub data Sample<Id: Owned + Copy> {
  parents: List<Int?>,
  ids: List<Id>,          // Each node's id. They're in order.
  names: List<List<Id>>,  // Each node's id, and then its aliases.
  rows: List<(Id, Id?)> = [],
  aliases: List<(Id, Id)> = [],
}

// A forest of the given shape. Its lists are shuffled, and have repeats, some in other words.
pub fn sample<Id: Key + Ordered + Owned + Copy>(
  shape: Shape,
  size: Size,
  seed: Int,
  id_for: fn(Int) -> Id,
) -> Sample<Id> {
  parents = samples.forest(shape, size, seed)
  ids = List.filled_by(size, id_for).sorted()
  var made = Sample<Id> { parents, ids, names: ids.map(id => [id]) }, rng = random.new(seed)
  for number, node in samples.pick(edit rng, parents, size) {
    pair = (id_for(size + number), made.name(edit rng, node))
    made.names[node].push(pair.0)
    made.aliases.grow_by(1 + rng.below(2), pair)
  }

  for node in List.filled_by(size, node => node) + samples.pick(edit rng, parents, size / 4) {
    parent = parents[node] else if rng.chance(0.5) { node } else { none }
    made.rows.push((ids[node], parent.map(number => made.name(edit rng, number))))
  }

  rng.shuffle(edit made.rows)
  rng.shuffle(edit made.aliases)
  made
}

// A node's id or one of its aliases, chosen at random.
pub fn Sample.name(self, edit rng: random.Rng, node: Int) -> Id {
  @names[node][rng.below(@names[node].size)]
}

// These give a different id for each number. The first scatters them over all of the Ints.
pub fn sparse_id(number: Int) -> Int { number *% 0x61c8_8646_80b5_83eb }

pub fn text_id(number: Int) -> Text {
  if number == 0 { "" } else { ["a", "B", "é", " "][number % 4] + "{number / 4}" }
}

// The id of an answer from the model.
pub fn Sample.id(self, node: Int?) -> Id? { @ids[try node] }
