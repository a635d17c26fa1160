# Notes
## Open questions about the spec
- **What is an edge's "summary"?** Every skeleton edge has its length in edges. A caller who wants more gives a value for each edge of the tree and a way to combine two, and each skeleton edge then carries the combined value too.
- **What is "the meeting point of paths"?** It's taken to be the one node where the three paths between three nodes meet. Where two paths first meet is the start of their overlap.
- **Is a "height" counted from the node or from the root?** From the node, so that height 1 is its parent. Another call counts from the root.
- **An empty choice can't have a skeleton "under twice" its size.** It gives an empty skeleton, and isn't refused.
- **Should a skeleton tell a node that it left out from one that doesn't exist?** It fails with `UnknownNode` for both, which reads "there's no node 3" even if the forest has one. A failure of its own would be clearer, but would break callers that catch `UnknownNode`.
- **Will anyone question a skeleton that's thousands of levels deep?** The spec speaks of a handful of nodes, so a skeleton answers by walking its edges. An index of its own would answer in O(log k) time, but would make every skeleton larger and slower to build.

## Rules that must always hold
1. The common ancestor that I'm given is above both of my nodes, and no deeper node is.
2. Every answer about an ancestor or a path is the one that I'd get by following my parent links by hand.
3. Nodes in separate trees are reported as unrelated, and nodes in one tree never are.
4. A skeleton holds exactly my chosen nodes and their pairwise deepest common ancestors, so it's under twice the size of my choice, even if repeats aren't counted.
5. Ancestry and distances in a skeleton match the original.
6. An edge's summary covers the stretch that it replaces: each edge once, in order, and nothing else.
7. Parent links that aren't a forest, or a node that doesn't exist, are refused and never get an answer.
8. A valid forest is accepted, and a question about its nodes always gets an answer.

## Other rules
- If a list of parents has several faults, an unknown parent is reported before a cycle, and the lowest-numbered node with that fault is named.
- A skeleton's order depends only on the forest and on which nodes were chosen. Its trees go by their roots' numbers. Under each node of the forest, the branch with the most nodes goes first, and ties and the other branches go by the child's number.
