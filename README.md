# ancestors
A Stet package that indexes a fixed tree, or several, for ancestor and path questions. It also extracts the *skeleton* of any chosen nodes: just those nodes and the forks between them, joined by edges that summarize the stretches they replace.

## Getting started
In your project, run `stet add DIR local/ancestors`, where DIR is this folder. Give a `Taxonomy` your rows, each an id and its parent's id, and any retired ids with their targets. From then on, you work in your own ids.

```stet
import local/ancestors { Taxonomy, UnknownIds }

//        1       -5
//        |
//        40
//       /  \
//    500    10090
//    /  \
// 9598  9606
const rows: List<(Int, Int?)> =
  [(9606, 500), (9598, 500), (500, 40), (10090, 40), (40, 1), (1, none), (-5, none)]

const aliases: List<(Int, Int)> = [(70, 71), (71, 9606)]

fn add(upper: Int, lower: Int) -> Int { upper + lower }

test "ancestors and paths" {
  taxonomy = Taxonomy(rows, aliases)
  expect taxonomy.current_id(70) == 9606
  expect taxonomy.common_ancestor(70, 9598) == 500
  expect taxonomy.common_ancestor(70, -5) is none  // They're unrelated.
  expect taxonomy.path(70, 10090) == [9606, 500, 40, 10090]
  expect taxonomy.skeleton([8, 9606, 2]) fails UnknownIds { ids: [8, 2] }
}

test "a skeleton, with a total on each edge" {
  measured = Taxonomy(rows, aliases).summarize(id => if id == 500 { 30 } else { 10 }, add)
  skeleton = measured.skeleton([70, 10090])
  expect skeleton.nodes() == [40, 9606, 10090]
  expect skeleton.member(70).edge is some(edge)
    and edge.parent == 40 and edge.length == 2 and edge.summary == 40
}

test "dropping an entry from a skeleton, without the taxonomy" {
  skeleton = Taxonomy(rows, aliases).summarize(_ => 10, add).skeleton([70, 9598, 10090])
  expect skeleton.nodes() == [40, 500, 9598, 9606, 10090]

  smaller = skeleton.dropping_with([9598], add)
  expect smaller.nodes() == [40, 9606, 10090]  // 500 is no longer a fork.
  expect smaller.member(70).edge is some(edge)
    and edge.parent == 40 and edge.length == 2 and edge.summary == 20
  expect smaller.dropping([10090]).nodes() == [9606]  // This one needs no function.
}

test "ids may be text" {
  taxonomy = Taxonomy<Text>([("lion", "Felidae"), ("cats", none)], [("Felidae", "cats")])
  expect taxonomy.parent("lion") == "cats"
}
```

[demo/main.stet](demo/main.stet) is a whole program to start from. It indexes a taxonomy by its names, and prints a skeleton as an outline. Build it with `stet build demo/main.stet -o tmp/demo`, and run `tmp/demo`.

## Taxonomies
`Taxonomy(rows, aliases)` builds the index, and the aliases are optional. The order of either list makes no difference.
- **Ids** are all whole numbers, ordered by value, or all text, which is matched exactly and ordered by its bytes. Empty text is an id.
- **A root** has no parent, or is its own.
- **An alias** stands for the entry at the end of its chain of targets, and isn't an entry itself. It's accepted as a row's parent, in a choice and in every question. Answers always use current ids.
- **Repeats** count once: the same alias pair, or rows for one id that mean the same parent or all make it a root.

Bad data fails with `InvalidTaxonomy`, for the first of these that applies. It names the lowest id with that fault, and the lowest missing id that it gives.

| Case | Fault |
|-|-|
| `:alias_has_row(alias)` | An alias also has a row. |
| `:two_targets(alias)` | An alias has two different targets, as written. |
| `:unknown_target(alias, target)` | An alias's own target is neither an entry nor an alias. |
| `:alias_loop(alias)` | An alias is on a loop, even of itself alone. |
| `:unknown_parent(id, parent)` | An entry's parent is neither an entry nor an alias. |
| `:rows_disagree(id)` | An entry's rows mean different parents. |
| `:cycle(id)` | An entry is on a cycle. |

There's also `:too_many_ids`, for more entries or aliases than a forest can have nodes (see Speed).

**A taxonomy has all of [the calls](#the-calls) below,** with ids wherever they have nodes, including in members, edges and your own functions. It differs in these ways:
- `current_id(id)` gives an id's current id, or none if it's unknown. `size()` doesn't count aliases.
- A question with unknown ids fails with `UnknownIds { ids }`, which has all of them, once each, in the order given.
- `summarize` returns a `SummarizedTaxonomy`, whose `taxonomy` answers all other questions. Its `NotAnAncestor` has current ids.
- A skeleton is a `TaxonomySkeleton`. For ids that it doesn't hold, whether or not the taxonomy does, it fails with `NotInSkeleton { ids }`, which lists them in the same way, with an alias under its current id. `index_of` gives none for them.

Failures carry the type of the ids. So a function that uses two types of id has to catch the failures of one of them. A `Taxonomy` can't be a `const`, though its rows and aliases can, and so can a `Forest`.

Failures and overlaps can be put in a string, with text ids in quotes, as in `along("cats", "lynx")`. A log line quotes the whole of it. A `Member` or an `Edge` that holds text can't be put in a string, so print its fields.

## Numbered forests
If your nodes are already numbered from 0, a `Forest` is smaller and faster. You give each node's parent.

```stet
import local/ancestors { Forest }

//       0        7
//      / \
//     1   2
//    / \   \
//   3   4   5
//            \
//             6
const parents: List<Int?> = [none, 0, 0, 1, 1, 2, 5, none]
const meters_to_parent: List<Int> = [0, 10, 20, 30, 40, 50, 60, 0]

fn add(upper: Int, lower: Int) -> Int { upper + lower }

test "ancestors and paths" {
  forest = Forest(parents)
  expect forest.common_ancestor(3, 4) == 1
  expect forest.common_ancestor(3, 7) is none  // They're unrelated.
  expect forest.ancestor(6, 2) == 2
  expect forest.meeting_point(3, 4, 6) == 1
  expect forest.overlap((3, 6), (4, 2)) == :along(1, 2)
}

test "a skeleton, with a total on each edge" {
  measured = Forest(parents).summarize(node => meters_to_parent[node], add)
  skeleton = measured.skeleton([3, 4, 6])
  expect skeleton.nodes() == [0, 1, 3, 4, 6]
  expect skeleton.member(6).edge is some(edge)
    and edge.parent == 0 and edge.length == 3 and edge.summary == 130
}
```

## The calls
`Forest(parents)` builds the index, and fails with `InvalidForest` for a cycle or a parent that doesn't exist. A root's parent is `none`, and not itself. Every question fails with `UnknownNode` for a number that isn't a node. **Nodes in separate trees are unrelated,** and a question about them returns none, false or `:unrelated`.

| On a `Forest` | Returns |
|-|-|
| `size()`, `parent(node)`, `depth(node)`, `root(node)` | What they say. A root's depth is 0. |
| `ancestor(node, height)` | The node that many edges above it, if there is one. |
| `ancestor_at_depth(node, depth)` | The same, counting down from the root. |
| `common_ancestor(a, b)`, `common_ancestor_of_all(nodes)` | The deepest ancestor that they share. A node counts as its own ancestor. |
| `is_ancestor(a, b)`, `are_related(a, b)` | Whether a is at or above b, or in the same tree. |
| `distance(a, b)` | The number of edges between them. |
| `path(from, to)` | The nodes on the way, including both ends. |
| `node_on_path(from, to, steps)`, `path_has(from, to, node)` | One of those nodes, or whether a node is one, without listing them. |
| `meeting_point(a, b, c)` | The one node that's on all three paths between them. |
| `overlap((a, b), (c, d))` | What two paths share: `:along(from, to)` in the first path's direction, `:apart` or `:unrelated`. |
| `skeleton(chosen)` | Their skeleton, whose edges have just a length. |
| `skeleton_with(chosen, (top, bottom) => …)` | The same, with a summary that you make from each edge's two ends. |
| `summarize(value_of, combine)` | A `SummarizedForest`. |

**Summaries.** `value_of(node)` gives the value of the edge above a node. `combine(upper, lower)` is a named function that joins the summaries of two adjoining stretches. It has to be associative, but needn't be commutative. Two summaries are kept for each node, and whatever the tree's shape, each edge is in only O(log n) of them. So a summary may grow with its stretch, as text does if you join the edges' names. Summarize once, and then make as many skeletons as you like.

`summarize` combines long stretches in advance, so a sum's type has to hold the total of any stretch, even one that you never ask for. A sum of floats is only nearly associative, so it may round differently from adding the edges one at a time.

| On a `SummarizedForest` | Returns |
|-|-|
| `skeleton(chosen)` | Their skeleton, with a `summary` on each edge. |
| `stretch(top, bottom)` | The summary from a node down to its descendant, or none if they're the same node. For any other pair it fails with `NotAnAncestor`. |
| `forest` | The forest, for all other questions. |

**Skeletons.** A skeleton's `members` are listed depth first, so parents come before their children. Each has its `node`, whether it `is_chosen`, its `level` in the skeleton, and an `edge` unless it's at the top of a tree. An edge has the `parent` node that it leads to, a `length` in the forest's edges and a `summary`.

| On a `Skeleton` | Returns |
|-|-|
| `nodes()` | The members' nodes. |
| `index_of(node)` | Where a node is in `members`, or none if it wasn't kept. |
| `member(node)` | That member. This and the calls below fail with `UnknownNode` for the first node that wasn't kept. |
| `common_ancestor(a, b)`, `is_ancestor(a, b)`, `distance(a, b)` | The forest's answers, found by walking the skeleton's edges. |
| `dropping(nodes)` | A new skeleton without those chosen nodes, whose edges have just a length. |
| `dropping_with(nodes, combine)` | The same, but it keeps the summaries, and joins those of edges that become one. |

**Dropping** needs only the skeleton, and leaves it unchanged. You get the skeleton of the nodes that are still chosen, with its members in the same order, and can drop from that in turn. So **a dropped node stays, no longer chosen, if it's a fork between those that remain,** and a fork that's no longer needed leaves. The list may be empty, repeat and be in any order, and a member that wasn't chosen changes nothing. `combine(upper, lower)` is a named, associative function, as for `summarize`, and it's up to you to give the one that made the summaries. It's only called for edges of the new skeleton.

## Releasing your program
A program with no claims or `must` lines is released without proving any of the package's claims, so it makes no difference which check its ids have.

**If your program says `must not panic`,** it can build a forest or a taxonomy, ask about ancestors and paths, make a plain skeleton, ask that questions and drop from it. Its first release takes a few minutes, since it proves those calls again for your ids. That's been tried with plain, distinct and checked text, and with plain and checked numbers.

Summaries run your own `combine`, so the prover has to be asked to check each call with it. Put `summarize`, a summarized `skeleton` or `stretch`, and `dropping_with` **each in a small function of its own** that says `claim never panics`, and build the index outside them. One function that does it all is too much to prove. The same goes for a `Forest`.

```stet
must not panic

import local/ancestors { SummarizedTaxonomy, Taxonomy, TaxonomySkeleton }

type Name = Text
type Measured = SummarizedTaxonomy<Name, Int>
type Outline = TaxonomySkeleton<Name, Int>

fn least(upper: Int, lower: Int) -> Int { min(upper, lower) }

fn measure(taxonomy: Taxonomy<Name>) -> Measured {
  claim never panics
  claim result.is_valid()

  taxonomy.summarize(id => id.size, least)
}

fn outline(measured: Measured, chosen: [Name]) -> Outline {
  proved require measured.is_valid()

  claim never panics

  measured.skeleton(chosen)
}

fn without(skeleton: Outline, dropped: [Name]) -> Outline {
  claim never panics

  skeleton.dropping_with(dropped, least)
}

fn main() {
  taxonomy = Taxonomy<Name>(
    [("cats", none), ("lion", "Felidae"), ("lynx", "cats"), ("puma", "cats"), ("oak", none)],
    [("Felidae", "cats")],
  )

  smaller = without(outline(measure(taxonomy), ["lion", "lynx", "puma"]), ["puma"])
  if smaller.member("lion").edge is some(edge) { Console.print("{edge.summary}") }  // Prints 4.
}
```

## Speed
Indexing and summarizing take linear time, and the index keeps 20 bytes a node. A question to the forest about a few nodes takes O(log n) time, apart from listing a path, and a skeleton of k nodes takes O(k log n). A skeleton's own `common_ancestor`, `is_ancestor` and `distance` walk its edges, which takes up to O(k), so if it's thousands of levels deep, ask the forest. Nothing recurses, so a tree can have any depth. Node numbers are stored in 32 bits, so more than 4,294,967,295 nodes are refused.

These times are from [bench/main.stet](bench/main.stet), for a million nodes in seven shapes, from a star to a single line. Other runs have taken up to about three times as long, so measure on your own machine.

| Job | Time |
|-|-|
| Building the index | 20 to 100 ms |
| Summarizing with a sum | 10 to 40 ms |
| A common ancestor | 15 to 120 ns |
| An ancestor at a height | 10 to 70 ns |
| A skeleton of 50 nodes, with summaries | 10 to 50 µs |

`summarize` calls `combine` at most twice for each node, and a stretch takes O(log n) calls. With the nodes' numbers joined as text, [a million nodes](test/text_summaries.sh) peaked at 145 MB as twigs under a long trunk, and 264 MB as a single line.

A taxonomy sorts its ids, so indexing takes O(n log n) time. In [test/million_rows.stet](test/million_rows.stet), a million shuffled rows and a chain of 100,000 aliases took about 0.5 s as numbers, and 1.3 s as text. A question then adds a hash lookup for each id. A taxonomy's skeleton has its own members' ids, and shares the table of aliases without copying it. So once the taxonomy has gone, it keeps just its members, the aliases and the ids that they stand for, and so does the result of a drop.

Dropping takes time that's linear in the skeleton and the list, whatever the size of the forest or the taxonomy. In [test/million_drops.stet](test/million_drops.stet), dropping from a million members took 0.1 to 1.2 s. Summaries are joined in pairs, so even text that grows with each edge takes only O(k log k) copying.

## What's proved, and what's tested
**Proved** for every forest, in terms of following the given parent links one at a time. [src/meaning.stet](src/meaning.stet) defines those terms, and [src/order.stet](src/order.stet) says what a valid forest is.

Two limits apply throughout:
- **Types.** Skeletons, summaries and taxonomies are generic, and are proved only for the types and functions that this repository gives them. Building a taxonomy is proved for Int, Text and one checked type of Text as ids, and each other rule about it for at least one of the first two. Each rule about summaries is proved for Ints or u32s, and a numbered skeleton's `dropping_with` for Text too. A skeleton's other methods don't read its summaries, and may be proved for just one type of them. To prove a rule for your own types, state that rule as a claim on a function of yours that calls the package.
- **Your functions.** The proofs cover those that have no side effects. They allow `combine` to group a stretch's edges in any way, and nothing checks that it's associative.

Building the index:
- `Forest(parents)` accepts every valid forest within the size limit, and keeps exactly the links that it was given.
- It refuses everything else, and names a real fault: too many nodes, the lowest node with an unknown parent, or if there's none, the lowest node on a cycle.

Questions to a `Forest`:
- `common_ancestor` and `common_ancestor_of_all` are above all of their nodes, and no deeper node is. They're none exactly when the nodes share no ancestor, or the list is empty.
- `parent`, `depth`, `root`, `ancestor`, `ancestor_at_depth`, `is_ancestor`, `are_related` and `distance` give the answers that the links do.
- `path` walks along the links from one end to the other, and visits no node twice. It's none exactly when the ends are unrelated. `path_has` is true of just the nodes on the way, and `node_on_path` gives the one at that distance from the start.
- `meeting_point` is the one node on all three paths. It's none exactly when the three nodes aren't in one tree.
- `overlap` has exactly the nodes that are on both paths, in the first one's direction. It's `:unrelated` exactly when the four ends aren't in one tree.
- A question fails if one of its nodes doesn't exist. Apart from `skeleton_with`, which passes on your closure's failure, it fails for no other reason.

Skeletons:
- A skeleton holds exactly the chosen nodes and their pairwise deepest common ancestors, once each, and marks just the chosen ones. Unless nothing was chosen, it has under twice as many members as there are *different* chosen nodes.
- A member's edge leads to the nearest member above it in the forest, and its length is the distance between them. A member has no edge only if none is above it.
- Members are listed depth first, and a member's level is the number of members above it.
- A skeleton's own `common_ancestor`, `is_ancestor` and `distance` give the forest's answers. They and `member` fail for just the nodes that it didn't keep. `member` and `index_of` find the right member.

Summaries:
- A summary from `stretch`, or on an edge of a `SummarizedForest`'s skeleton, combines the values of that stretch's edges: each once, in order, and nothing else.
- Those values are what `value_of` returns, and `skeleton_with` gives each edge what your closure returns for its two ends.
- `stretch` succeeds exactly when both nodes exist, and the first is at or above the second. An `UnknownNode` names the one that doesn't exist, or either if neither does. A `NotAnAncestor` names both, and only if they exist.

Dropping, from a forest's skeleton or a taxonomy's:
- The result is the same forest's skeleton for the chosen nodes that weren't listed, so all that's said above of skeletons holds for it. That includes keeping a listed node that's still a fork. The members that remain keep their order.
- With `dropping_with`, an edge's summary combines those of the edges that it replaces: each once, in order, and nothing else.
- It fails exactly when the list has something that isn't a member. A numbered skeleton names the first such node, and a taxonomy's names all such ids, once each.
- For numbered skeletons with just lengths, a drop gives the same `members` as asking the forest for the smaller skeleton. Dropping some chosen nodes and then others gives the same members as dropping them all at once, in any order.
- If a numbered skeleton's summaries came from `summarize`, and you drop with the same `combine`, they still cover just their stretches of the forest.

Taxonomies, in the terms of [src/source_meaning.stet](src/source_meaning.stet):
- `Taxonomy(rows, aliases)` accepts exactly the lists that have none of the seven faults, within the size limit. Apart from `:too_many_ids`, a refusal names a real fault, of the first kind that applies, with the lowest ids.
- Each entry is its own current id, each alias's is the entry at the end of its chain, and no other id has one. Each entry has the parent that its rows mean.
- Each question about ancestors and paths gives the answer that a `Forest` with those links does, in current ids. So what's said above of those answers holds here too, and an alias gets its entry's answers. The question fails exactly when it has unknown ids, and names all of them and no others, once each.
- A skeleton is that forest's, in current ids, and so are its summaries and those of `stretch`. Its own questions agree with the taxonomy's. They fail for just the ids that it doesn't hold, and name all of them, once each.
- Reordering the rows and aliases changes no refusal, no current id and no parent.

Panics:
- Building a forest or a taxonomy, asking about its ancestors and paths, and its plain `skeleton` always finish, and never panic unless memory runs out. The same goes for a skeleton's own methods, apart from `dropping_with`.
- The other calls run your functions, which may panic, as a sum does if it overflows. They're `summarize`, a summarized forest's or taxonomy's `stretch` and `skeleton`, `skeleton_with` and `dropping_with`. Each is [proved](proved.stet) to finish without a panic for one function that can't panic, a minimum. With that function, `skeleton_with` only refuses a node or an id that doesn't exist.

**Checked each time an index is built,** as well as proved: that the order it chose for the nodes is depth first, and has each node once. A taxonomy also checks that each of its ids leads back to its own node.

**Only tested:**
- The order of a skeleton's trees, and of the branches under a node. For a taxonomy, also that reordering the rows and aliases doesn't change it, or any summary.
- The order of the ids in an `UnknownIds` or a `NotInSkeleton`, which ids a taxonomy's `skeleton_with` names, and a taxonomy's `size`.
- Which node an `UnknownNode` names, apart from those of `stretch`, `member` and a drop, and the wording of each failure.
- That dropping at once or in turn gives the same summaries. This needs an associative `combine`, so sums of floats may differ in their last digits.
- For a taxonomy, that dropping at once or in turn gives the same members, and that a drop gives the same summaries as building the smaller skeleton afresh.
- That a drop doesn't call `combine` for edges that leave, and doesn't change the skeleton that you started from. The language also ensures the second.
- That `value_of` and `skeleton_with`'s closure are called once for each edge, and that their failures are passed on.
- That each edge is in O(log n) of the kept summaries, and that a skeleton's memory depends only on its members and the aliases.
- That a user's program is released, with the ids and `must` lines described above, and how an overlap prints.
- That a climb through the index takes O(log n) steps, and that a long stretch takes few calls of `combine`. The other times under Speed are only measured, as is that a taxonomy's questions and skeletons don't scan or copy it.

The tests also compare the package with a [plain model](tests/model.stet), on random forests of each shape, with lists of dozens of nodes. All but summaries and `common_ancestor_of_all` are also compared on every forest of up to four nodes. [A script](test/million_nodes.stet) checks common ancestors, paths, skeletons and summaries on a million nodes. Taxonomies are compared with the same model, with both kinds of id, and their refusals with [a second one](tests/taxonomy_model.stet). [Another script](test/million_rows.stet) indexes and refuses a million rows. Drops are compared with the model and with skeletons built afresh, for every drop from every forest of up to four nodes, on random forests and taxonomies, and on [a million members](test/million_drops.stet).
