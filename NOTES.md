# Notes
## Open questions about the spec
None.

## Rules that must always hold
1. The common ancestor that I'm given is above both of my nodes, and no deeper node is.
2. Every answer about an ancestor or a path is the one that I'd get by following my parent links by hand.
3. Nodes in separate trees are reported as unrelated, and nodes in one tree never are.
4. A skeleton holds exactly my chosen nodes and their pairwise deepest common ancestors, so it's under twice the size of my choice, even if repeats aren't counted.
5. Ancestry and distances in a skeleton match the original.
6. An edge's summary covers the stretch that it replaces: each edge once, in order, and nothing else.
7. Parent links that aren't a forest, or a node that doesn't exist, are refused and never get an answer.
8. A valid forest is accepted, and a question about its nodes always gets an answer.
9. A taxonomy gives the answers that I'd get by following my rows by hand, and an alias gives just the answers that its entry does.
10. The order of my rows and aliases changes no answer, no skeleton and no refusal.
11. Sound rows and aliases are always accepted, and a refusal names a real fault, in my own ids.
12. After I drop nodes from a skeleton, rules 4 to 6 hold for the chosen nodes that remain. So a joined edge's length and summary cover its whole stretch: each edge once, in order.
13. Dropping several different chosen nodes at once gives the same as dropping them one at a time, in any order. The summaries need only be the same if my join is exactly associative.
14. Dropping leaves the skeleton that I started from unchanged.
15. My summaries' memory never jumps many times over because my tree is a level deeper. Whatever its shape, the summaries that are kept stand for O(n log n) edges in all.
16. The memory that a skeleton keeps depends only on its members and the aliases.

## Other rules
- If a list of parents has several faults, an unknown parent is reported before a cycle, and the lowest-numbered node with that fault is named.
- A skeleton's order depends only on the forest and on which nodes were chosen. Its trees go by their roots' numbers. Under each node of the forest, the branch with the most nodes goes first, and ties and the other branches go by the child's number.
- A taxonomy's skeleton has the same order, with ids in place of node numbers. Aliases don't count toward a branch's size.
- An empty choice gives an empty skeleton, and isn't refused.
- A million rows and 100,000 aliases are indexed or refused in a few seconds. Afterwards, no question or skeleton scans or copies the whole taxonomy.
- Dropping from a skeleton of a million members takes a few seconds at most, and its time never depends on the size of the forest or the taxonomy.
- Making a skeleton, or dropping from one, never scans or copies the aliases.
