# Reviews
## 2027-01-07, at 2ab5883
**I found no bug:** no wrong answer, lost data or panic of the package's own. One thing that README.md advised didn't work, and the owner has some gaps to decide on.

### What I tried
All of it was from separate projects that added the package, as a user would.
- 9,000 random taxonomies and about 480,000 answers, against a model written in Python from the README and the notes. They covered ancestors, paths, stretches, skeletons and their order, drops in turn, and each refusal but the size limit. They had ties, repeats, aliases as parents, several faults at once, the largest and smallest Ints as ids and heights, and empty, blank and accented text. Every answer matched.
- Seven other types of whole number as ids, optional summaries, and ids with quotes or line breaks in a refusal.
- A million shuffled rows and a chain of 100,000 aliases, in nine shapes, and with ids that differ only in their high bits or in the middle of a long text. Indexing took at most 1.4 s, and a drop or its refusal at most 0.9 s. A skeleton of 50 entries and a drop from one took under 30 µs together.
- `stet release` of small programs with their own types, claims and `must` lines.

### Where README.md's advice didn't work
These stop a release, and give no wrong answer. README.md now says what does work.
1. **A program that says `must not panic` can't be released if it builds a taxonomy.** README.md said that `Taxonomy(rows, aliases)` never panics, and told such programs only to wrap their summaries. So this should be released, as its like with a `Forest` is:
   ```stet
   must not panic

   import local/ancestors { Taxonomy }

   fn main() {
     taxonomy = Taxonomy<Int>([(1, none), (2, 1)])
     Console.print("{taxonomy.size()}")
   }
   ```
   `stet release` refuses it: "It reaches a call of `panic` at deps/local.ancestors/src/source.stet:133, and 11 other places that may panic". It does the same with text ids, and with the call in a function that says `claim never panics`, though that claim is proved. With `must only panic explicitly`, it's released.
2. **`claim never panics` wasn't always enough for summaries.** On a function that's given a `SummarizedForest` and calls its `skeleton`, the claim is called false until it has `proved require summarized.is_valid()`, which README.md didn't mention. It also isn't proved for one function that builds a text taxonomy with aliases, summarizes it with a minimum, makes a skeleton, drops from it and asks a distance. It's proved if the function is given the taxonomy, and just summarizes, makes the skeleton and drops.

### For the owner to decide
README.md or NOTES.md names each of these, and each could hurt a user.
1. **A dropped fork stays, without warning.** With the parents none, 0, 0, dropping 0 from the skeleton of 0, 1 and 2 leaves 0, 1, 2, with 0 no longer chosen. The ticket says that a dropped node leaves, and SPEC.md needs the fork. I'd keep it as it is, but someone who prints `nodes()` still sees the entry. It's the open question in NOTES.md.
2. **A tiny skeleton keeps all of its taxonomy's ids in memory.** I kept a skeleton of three members from each of five taxonomies of a million text ids, and let the taxonomies go. Each added about 134 MB. The ticket's analyst lets the big tree go, and may expect that memory back.
3. **`summarize` can overflow on a stretch that nobody asks for.** On a line of 100 nodes, with each edge worth 2 and multiplied, it panics, though the only stretch wanted is one edge long.
4. **Float sums depend on how you drop.** On the line 0, 1, 2, 3, with edges worth 0.1, 0.2 and 0.3, dropping 1 and 2 at once gives 0.6000000000000001. Dropping 2 and then 1 gives 0.6. The ticket says that they must be the same, which only holds for an exactly associative `combine`.
5. **Nothing ties a drop's `combine` to the one that made the summaries.** On that line, with edges worth 10 and summed, dropping 2 from the skeleton of 0, 2 and 3 with a maximum gives 20. That's neither the stretch's sum, 30, nor its maximum, 10.
6. **Very large skeletons are slow to ask, or to drop from one at a time.** On a line of a million members, 1,000 calls of the skeleton's `distance` between its ends took 36 s, and 100 drops of one node each took 39 s. One drop of the whole list takes under a second, but once the forest has gone there's no faster way to ask for a distance.
