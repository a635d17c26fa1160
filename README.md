# ancestors
This Stet package shows how a few entries of a large, fixed tree relate. You index the tree once, and can then ask about ancestors and paths. You can also extract the *skeleton* of any chosen entries, which has just those entries and the forks between them. Each of its edges summarizes the stretch of the tree that it replaces.

## Getting started
In your project, run `stet add DIR local/ancestors`, where DIR is this folder. Put this program in src/main.stet, and run it with `stet run src/main.stet`.

```stet
import local/ancestors { Taxonomy }

// Each row is an id and its parent's id.
const rows: List<(Text, Text?)> = [
  ("mammals", none),
  ("carnivorans", "mammals"),
  ("cats", "carnivorans"),
  ("lion", "cats"),
  ("lynx", "cats"),
  ("dogs", "carnivorans"),
  ("wolf", "dogs"),
]

// Each alias is a retired id and the one that replaced it.
const aliases: List<(Text, Text)> = [("Felis leo", "lion")]

fn join_names(upper: Text, lower: Text) -> Text { "{upper} > {lower}" }

fn main() {
  taxonomy = Taxonomy(rows, aliases)
  Console.print(taxonomy.common_ancestor("Felis leo", "wolf") else "unrelated")

  // Summarize once, and then make as many skeletons as you like.
  summarized = taxonomy.summarize(id => id, join_names)
  skeleton = summarized.skeleton(["lion", "lynx", "wolf"])
  for member in skeleton.members {
    Console.print("  ".repeat(member.level) + (member.edge?.summary else member.node))
  }

  Console.print("{skeleton.dropping(["lynx"]).nodes()}")
}
```

It prints this:

```text
carnivorans
carnivorans
  cats
    lion
    lynx
  dogs > wolf
["carnivorans", "lion", "wolf"]
```

[demo/main.stet](demo/main.stet) is a longer program, which adds up the years along each edge.

## Ancestors and paths
A taxonomy may have several trees. **Entries in separate trees are unrelated,** and a question about them returns none, false or `:unrelated`. A question with unknown ids fails with `UnknownIds { ids }`, which has all of them, once each, in the order given.

| On a `Taxonomy` | Returns |
|-|-|
| `size()`, `parent(id)`, `depth(id)`, `root(id)` | What they say. Aliases aren't counted, and a root's depth is 0. |
| `current_id(id)` | The entry that an id stands for, or none if it's unknown. |
| `ancestor(id, height)`, `ancestor_at_depth(id, depth)` | The entry that many edges above it, or below its root, if there is one. |
| `common_ancestor(a, b)`, `common_ancestor_of_all(ids)` | The deepest ancestor that they share, or none for an empty list. An entry counts as its own ancestor. |
| `is_ancestor(a, b)`, `are_related(a, b)` | Whether a is at or above b, or in the same tree. |
| `distance(a, b)` | The number of edges between them. |
| `path(from, to)` | The entries on the way, including both ends. |
| `node_on_path(from, to, steps)`, `path_has(from, to, id)` | One of those entries, or whether an entry is one, without listing them. |
| `meeting_point(a, b, c)` | The one entry that's on all three paths between them. |
| `overlap((a, b), (c, d))` | What two paths share: `:along(from, to)` in the first path's direction, `:apart` or `:unrelated`. |
| `skeleton(chosen)` | Their skeleton, whose edges have just a length. |
| `skeleton_with(chosen, (top, bottom) => …)` | The same, with a summary that you make from each edge's two ends. |
| `summarize(value_of, combine)` | A `SummarizedTaxonomy`. |

## Skeletons
A skeleton can outlive its taxonomy. Its `members` are listed depth first, so parents come before their children. Each has its id as `node`, whether it `is_chosen`, its `level` in the skeleton, and an `edge` unless it's at the top of a tree. An edge has the `parent` that it leads to, a `length` in the original's edges and a `summary`.

| On a `TaxonomySkeleton` | Returns |
|-|-|
| `nodes()` | The members' ids. |
| `index_of(id)` | Where an entry is in `members`, or none if it isn't there. |
| `member(id)` | That member. |
| `common_ancestor(a, b)`, `is_ancestor(a, b)`, `distance(a, b)` | The same answers as the taxonomy gives. |
| `dropping(ids)` | A new skeleton without those chosen entries, whose edges have just a length. |
| `dropping_with(ids, combine)` | The same, but it keeps the summaries, and joins those of edges that become one. |

For ids that aren't members, the calls from `member` on fail with `NotInSkeleton { ids }`. It lists them as `UnknownIds` does, with an alias under its current id.

Dropping gives the skeleton of the entries that are still chosen, in the same order, and leaves the old one unchanged. So **a dropped entry stays, no longer chosen, if it's a fork between those that remain,** and a fork that's no longer needed leaves. The list may be empty, repeat and be in any order, and a member that wasn't chosen changes nothing. It's up to you to give `dropping_with` the `combine` that made the summaries. It's only called for edges of the new skeleton.

## Summaries
`value_of(id)` gives the value of the edge above an entry, and is called once for each edge. `combine(upper, lower)` is a named function that joins the summaries of two adjoining stretches. **It has to be associative,** which nothing checks, but it needn't be commutative. A summary may grow with its stretch, as text does. If `value_of` or `skeleton_with`'s closure fails, you get that failure.

`summarize` combines long stretches in advance, so **a sum's type has to hold the total of any stretch,** even one that you never ask for, or it panics. Sums of floats are only nearly associative, so their last digits may depend on how the edges were grouped or dropped.

| On a `SummarizedTaxonomy` | Returns |
|-|-|
| `skeleton(chosen)` | Their skeleton, with a `summary` on each edge. |
| `stretch(top, bottom)` | The summary from an entry down to its descendant, or none if they're the same. For any other pair it fails with `NotAnAncestor`, in current ids. |
| `taxonomy` | The taxonomy, for all other questions. |

## Rows and aliases
The aliases are optional, and the order of either list makes no difference.
- Ids are all whole numbers, ordered by value, or all text, which is matched exactly and ordered by its bytes. Empty text is an id.
- A root has no parent, or is its own.
- An alias stands for the entry at the end of its chain of targets, and isn't an entry itself. It's accepted as a row's parent, in a choice and in every question. Answers, and the calls of your functions, always use current ids.
- Repeats count once. Those are the same alias pair, or rows for one id that mean the same parent or all make it a root.

Bad data fails with `InvalidTaxonomy`, for the first of these that applies. It names the lowest id with that fault, and the lowest missing id that it gives.

| Case | Fault |
|-|-|
| `:alias_has_row(alias)` | An alias also has a row. |
| `:two_targets(alias)` | An alias has two different targets, as written. |
| `:unknown_target(alias, target)` | An alias's own target is neither an entry nor an alias. |
| `:alias_loop(alias)` | An alias is on a loop, even of itself alone. |
| `:unknown_parent(id, parent)` | An entry's parent is neither an entry nor an alias. |
| `:rows_disagree(id)` | An entry's rows mean different parents. |
| `:cycle(id)` | An entry is on a cycle. |

## Numbered forests
If your nodes are already numbered from 0, a `Forest` is smaller and faster. You give each node's parent, as in `Forest([none, 0, 0, 1])`. It has all of the calls above but `current_id`, and they return a `Skeleton` or a `SummarizedForest`, whose `forest` answers other questions. It differs in these ways:
- A root's parent is `none`, and not itself.
- Bad links fail with `InvalidForest`. It names the lowest node with an unknown parent, or if there's none, the lowest node on a cycle.
- A question fails with `UnknownNode` for a number that isn't a node. So does a skeleton, for the first node that isn't a member.

## Limits and speed
- More than 4,294,967,295 nodes, entries or aliases are refused, with `:too_many_nodes` or `:too_many_ids`. A tree can have any depth.
- A `Taxonomy` can't be a `const`, though its rows and aliases can, and so can a `Forest`.
- Failures carry the type of the ids, so a function that uses two types of id has to catch the failures of one of them.
- Failures and overlaps can be put in a string, with text ids in quotes, and a log line quotes the whole of it. A `Member` or an `Edge` that holds text can't be put in a string, so print its fields.

These times are for a million nodes, from [bench/main.stet](bench/main.stet) and the scripts in test/. Other runs have taken up to three times as long.

| Job | Grows as | Time |
|-|-|-|
| Indexing a forest | O(n) | 20 to 100 ms |
| Indexing a taxonomy, with 100,000 aliases | O(n log n) | 0.5 s for numbers, 1.3 s for text |
| Summarizing with a sum | O(n) | 10 to 40 ms |
| A question, apart from listing a path | O(log n) | 10 to 120 ns for an ancestor in a forest |
| A skeleton of k nodes, with summaries | O(k log n) | 10 to 50 µs for 50 in a forest |
| Dropping from k members | O(k) | 0.1 to 1.2 s for a million |

A taxonomy adds a hash lookup for each id. No question, skeleton or drop scans or copies the whole taxonomy or its aliases. A skeleton's own `common_ancestor`, `is_ancestor` and `distance` walk its edges, so **if it's thousands of levels deep, ask the taxonomy.** A drop takes time for each member and each listed id, so drop a long list at once.

A forest keeps 20 bytes a node. `summarize` keeps two summaries for each node, and calls `combine` at most twice for it. Each edge is in only O(log n) of those summaries, and a stretch takes O(log n) calls. With the nodes' numbers joined as text, a million nodes peaked at 145 to 264 MB. A drop joins summaries in pairs, so text takes only O(k log k) copying. Once its taxonomy has gone, a skeleton keeps just its members, the aliases and the ids that they stand for.

## What's proved, and what's tested
**These are proved,** for every forest and taxonomy, against [definitions](src/meaning.stet) that follow your parent links one at a time:
- Within the size limit, valid data is accepted with exactly its links and aliases, and any other data is refused, for the fault that's described above. Reordering the rows and aliases changes no refusal, current id or parent.
- Each answer about ancestors and paths is the one that the links give, and an alias gets its entry's answers. Such a question fails exactly when it has an unknown node or id, and `UnknownIds` has just those ids, once each.
- A skeleton holds exactly the chosen entries and their pairwise deepest common ancestors, so unless it's empty it has under twice as many members as there are different chosen entries. Its members are depth first, with the right marks, levels, parents and lengths. Its own questions agree with the original's, and fail for just what it doesn't hold.
- A drop gives such a skeleton for the entries that are still chosen, in the same order. It fails exactly when the list has something that isn't a member.
- A summary from `stretch`, or on a summarized skeleton's edge, combines the values of that stretch's edges: each once, in order, and nothing else. `dropping_with` joins the summaries of the edges that it replaces in the same way. `skeleton_with` gives each edge what your closure returns.
- Indexing, the questions about ancestors and paths, a plain `skeleton` and a skeleton's own calls, apart from `dropping_with`, always finish, and never panic unless memory runs out. The other calls run your functions, which may panic, so the same is only proved of them with a function that takes a minimum.

The proofs cover only functions that have no side effects, and only the types that this repository uses ([proved.stet](proved.stet), [src/instances.stet](src/instances.stet)). Each rule about a taxonomy is proved for Int ids, Text ids or both, and each rule about summaries for Ints or u32s. To prove one for your own types, state it as a claim on a function of yours that calls the package.

**These are only tested:**
- The order of a skeleton's trees and branches, and that reordering the rows and aliases changes no skeleton or summary.
- The order of the ids in a failure, which ids `skeleton_with` names, which node most `UnknownNode`s name, how failures and overlaps print, and a taxonomy's `size`.
- That dropping at once, dropping in turn and building afresh give equal skeletons, and that the old one is unchanged. That the members are equal is proved only for a `Forest`'s skeletons with just lengths.
- When your functions are called, and that their failures are passed on.
- The O(log n) bounds on a climb and on summaries, and what a skeleton keeps in memory. The other costs are only measured.
- That a user's program is released, as described below.

The tests compare the package with [plain](tests/model.stet) [models](tests/taxonomy_model.stet), on tiny forests and on random ones, and the scripts in test/ try a million nodes. Run them with `stet test --scripts`, and the proofs with `stet prove --thorough`.

## If your program says `must not panic`
A program with no claims or `must` lines is released without proving any of the package's claims, whichever check its ids have.

With `must not panic`, you can build a forest or a taxonomy, ask about ancestors and paths, make a plain skeleton, ask that questions and drop from it. The first release takes a few minutes, since it proves those calls again for your ids. That's been tried with plain, distinct and checked text, and with plain and checked numbers.

Summaries run your own `combine`, so put `summarize`, a summarized `skeleton` or `stretch`, and `dropping_with` **each in a small function of its own** that says `claim never panics`. Build the index outside them, since one function that does it all is too much to prove. The same goes for a `Forest`.

```stet
must not panic

import local/ancestors { SummarizedTaxonomy, Taxonomy, TaxonomySkeleton }

type Name = Text
type Measured = SummarizedTaxonomy<Name, Int>
type Outline = TaxonomySkeleton<Name, Int>

fn least(upper: Int, lower: Int) -> Int { min(upper, lower) }

fn measure(taxonomy: Taxonomy<Name>) -> Measured {
  claim never panics
  claim result.is_valid()

  taxonomy.summarize(id => id.size, least)
}

fn outline(measured: Measured, chosen: [Name]) -> Outline {
  proved require measured.is_valid()

  claim never panics

  measured.skeleton(chosen)
}

fn without(skeleton: Outline, dropped: [Name]) -> Outline {
  claim never panics

  skeleton.dropping_with(dropped, least)
}

fn main() {
  taxonomy = Taxonomy<Name>(
    [("cats", none), ("lion", "Felidae"), ("lynx", "cats"), ("puma", "cats"), ("oak", none)],
    [("Felidae", "cats")],
  )

  smaller = without(outline(measure(taxonomy), ["lion", "lynx", "puma"]), ["puma"])
  if smaller.member("lion").edge is some(edge) { Console.print("{edge.summary}") }  // Prints 4.
}
```
