# Reviews
## 2027-01-07, at 2ab5883
**I found no bug:** no wrong answer, lost data or panic of the package's own. One thing that README.md advised didn't work, and the owner has some gaps to decide on.

### What I tried
All of it was from separate projects that added the package, as a user would.
- 9,000 random taxonomies and about 480,000 answers, against a model written in Python from the README and the notes. They covered ancestors, paths, stretches, skeletons and their order, drops in turn, and each refusal but the size limit. They had ties, repeats, aliases as parents, several faults at once, the largest and smallest Ints as ids and heights, and empty, blank and accented text. Every answer matched.
- Seven other types of whole number as ids, optional summaries, and ids with quotes or line breaks in a refusal.
- A million shuffled rows and a chain of 100,000 aliases, in nine shapes, and with ids that differ only in their high bits or in the middle of a long text. Indexing took at most 1.4 s, and a drop or its refusal at most 0.9 s. A skeleton of 50 entries and a drop from one took under 30 µs together.
- `stet release` of small programs with their own types, claims and `must` lines.

### Where README.md's advice didn't work
These stop a release, and give no wrong answer. README.md now says what does work.
1. **A program that says `must not panic` can't be released if it builds a taxonomy.** README.md said that `Taxonomy(rows, aliases)` never panics, and told such programs only to wrap their summaries. So this should be released, as its like with a `Forest` is:
   ```stet
   must not panic

   import local/ancestors { Taxonomy }

   fn main() {
     taxonomy = Taxonomy<Int>([(1, none), (2, 1)])
     Console.print("{taxonomy.size()}")
   }
   ```
   `stet release` refuses it: "It reaches a call of `panic` at deps/local.ancestors/src/source.stet:133, and 11 other places that may panic". It does the same with text ids, and with the call in a function that says `claim never panics`, though that claim is proved. With `must only panic explicitly`, it's released.
2. **`claim never panics` wasn't always enough for summaries.** On a function that's given a `SummarizedForest` and calls its `skeleton`, the claim is called false until it has `proved require summarized.is_valid()`, which README.md didn't mention. It also isn't proved for one function that builds a text taxonomy with aliases, summarizes it with a minimum, makes a skeleton, drops from it and asks a distance. It's proved if the function is given the taxonomy, and just summarizes, makes the skeleton and drops.

### For the owner to decide
README.md or NOTES.md names each of these, and each could hurt a user.
1. **A dropped fork stays, without warning.** With the parents none, 0, 0, dropping 0 from the skeleton of 0, 1 and 2 leaves 0, 1, 2, with 0 no longer chosen. The ticket says that a dropped node leaves, and SPEC.md needs the fork. I'd keep it as it is, but someone who prints `nodes()` still sees the entry. It's the open question in NOTES.md.
2. **A tiny skeleton keeps all of its taxonomy's ids in memory.** I kept a skeleton of three members from each of five taxonomies of a million text ids, and let the taxonomies go. Each added about 134 MB. The ticket's analyst lets the big tree go, and may expect that memory back.
3. **`summarize` can overflow on a stretch that nobody asks for.** On a line of 100 nodes, with each edge worth 2 and multiplied, it panics, though the only stretch wanted is one edge long.
4. **Float sums depend on how you drop.** On the line 0, 1, 2, 3, with edges worth 0.1, 0.2 and 0.3, dropping 1 and 2 at once gives 0.6000000000000001. Dropping 2 and then 1 gives 0.6. The ticket says that they must be the same, which only holds for an exactly associative `combine`.
5. **Nothing ties a drop's `combine` to the one that made the summaries.** On that line, with edges worth 10 and summed, dropping 2 from the skeleton of 0, 2 and 3 with a maximum gives 20. That's neither the stretch's sum, 30, nor its maximum, 10.
6. **Very large skeletons are slow to ask, or to drop from one at a time.** On a line of a million members, 1,000 calls of the skeleton's `distance` between its ends took 36 s, and 100 drops of one node each took 39 s. One drop of the whole list takes under a second, but once the forest has gone there's no faster way to ask for a distance.

## 2027-01-07, at 6878b76
**I found one bug, which stops a user's release.** I found no wrong answer, lost data or panic.

### The bug
**A program can't be released if its ids are one of some ordinary checked text types.** This is the whole program, in a new tool project that has added the package. Its type is the language guide's own example of checked text.
```stet
import local/ancestors { Taxonomy }

type Name = Text where 1 <= it.size <= 320

fn main() {
  taxonomy = Taxonomy<Name>([("cats", none), ("lion", "cats")])
  Console.print("{taxonomy.size()}")
}
```
- **What should happen:** it's released, and prints 2, as it does after `stet build`. README.md says that ids may be text, and the program has no claim or `must` line of its own. README.md warns that the proofs cover only some types, but not that another type can stop a release.
- **What happens:** `stet release` ends with "FAILED: the claim at deps/local.ancestors/src/source_lemmas.stet:85 isn't proved", for `chain_ends_at_root<Name>`, whose search "reached its limit". It's the same with `--fresh` and with `--thorough`, and `stet prove` fails there too. The line is in the package, so the user has nothing of their own to mend.
- **Also refused:** `Text where 1 <= it.size <= 99` and `Text where it.is_ascii()`.
- **Released:** plain `Text`, `distinct Text`, and Text where `it.size > 0`, `it.size <= 64` or `not it.is_empty()`. So was each type of number that I tried: Int, Size, u8, u16, u32, u64, i32, i128, `distinct Int` and three ranges of Int. A user can't tell beforehand which checks will pass.

### What else I tried
All of it was from separate projects, and looked where the review above didn't. It all worked.
- Releases of programs that summarize, make skeletons and drop, with floats, Bools, Durations, Decimals, checked text, optionals, lists, sets and records as summaries. `stet prove deps` also passes, though `stet add` leaves out proofs/.
- JavaScript and Wasm builds, on 6,000 random taxonomies with skeletons, drops and refusals. Their ids were around 2^53 and the ends of Int, or text that UTF-16 would order differently. Both printed just what the native build did. Indexing a line of a million text ids, summarizing it and dropping all but its ends took 10 s in all in JavaScript, and 3.4 s in Wasm.
- The same questions on a thousand rows and on a million, in optimized and development builds. None grew with the taxonomy's size, or slowed down for summaries of 20 MB that it had no need to read.
- 64 tasks sharing one summarized taxonomy, a `Forest` as a constant, empty forests and taxonomies, closures that fail with the package's own failures, and a skeleton turned back into rows and indexed again.

### For the owner to decide
1. **Text summaries can take gigabytes, depending on the tree's exact depth.** Take a line of 1,023 nodes with a million leaves under its last, and join the nodes' numbers as text, as the ticket's case 5 does. `summarize` and one `stretch` peak at 2,967 MB. With a line of 1,024 they take 111 MB, and with a single line of a million, 222 MB. README.md says to use summaries that stay small, but a trial on one tree gives no warning of the next.
2. **Two things that a user might expect don't compile,** and README.md mentions neither. A `Forest` can be a `const`, but a `Taxonomy` can't ("A constant can't hold a Frozen"). An `overlap` can be put in a string if its ids are numbers, but not if they're text.
