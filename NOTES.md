# Notes
## Rules that must always hold
1. Every answer about ancestors and paths is the one that I'd get by following my parent links or my rows by hand. So a common ancestor is above both of my nodes, and no deeper node is. Nodes are reported as unrelated exactly when they're in separate trees. An alias gives just the answers that its entry does.
2. A skeleton holds exactly the nodes that are still chosen and their pairwise deepest common ancestors, whether I made it afresh or by dropping nodes. So it's under twice the size of that choice, even if repeats aren't counted. Its ancestry and distances match the original. An edge's length and summary cover the stretch that it replaces: each edge once, in order, and nothing else.
3. A valid forest, or sound rows and aliases, are always accepted, and a question about their nodes always gets an answer. Any other data, or a node that doesn't exist, is refused and never gets an answer. A refusal names a real fault, in my own ids.
4. The order of my rows and aliases changes no answer, no skeleton and no refusal.
5. Dropping several different chosen nodes at once gives the same as dropping them one at a time, in any order, and never changes the skeleton that I started from. The summaries need only be the same if my join is exactly associative.
6. My summaries' memory never jumps many times over because my tree is a level deeper. Whatever its shape, the summaries that are kept stand for O(n log n) edges in all.
7. The memory that a skeleton keeps depends only on its members and the aliases.

## Other rules
- A skeleton's order depends only on the forest and on which nodes were chosen. Its trees go by their roots' numbers. Under each node of the forest, the branch with the most nodes goes first, and ties and the other branches go by the child's number. A taxonomy goes by ids in place of numbers, and its aliases don't count toward a branch's size.
- An empty choice gives an empty skeleton, and isn't refused.
- Indexing or refusing a million rows with 100,000 aliases takes a few seconds at most, and so does dropping from a skeleton of a million members.
