// Has the package's generic code proved for some types and functions, by calling it with them.
//
// These aren't laws, and nothing calls them. But the prover only checks a generic function's own
// claims for the uses that it finds. So removing one of these, or changing its types, can leave
// claims unproved without any error. Adding one is always safe.

part of proved

pub type Name = Text where 1 <= it.size <= 320

fn least(upper: u32, lower: u32) -> u32 { min(upper, lower) }

// With a closure that always returns, `skeleton_with` only refuses a node that doesn't exist.
pub fn skeleton_with_returns(forest: Forest, chosen: [Int]) -> Skeleton<Int> {
  claim never panics
  claim terminates
  claim succeeds == every node in chosen { forest.has(node) }

  forest.skeleton_with(chosen, (top, bottom) => min(top, bottom))
}

// With a `combine` that always returns, so do `summarize` and the questions that follow it.
pub fn stretch_returns(forest: Forest, top: Int, bottom: Int) -> u32? {
  claim never panics
  claim terminates

  forest.summarize(node => u32.wrap(node), least).stretch(top, bottom)
}

pub fn summarized_skeleton_returns(forest: Forest, chosen: [Int]) -> Skeleton<u32> {
  claim never panics
  claim terminates

  forest.summarize(node => u32.wrap(node), least).skeleton(chosen)
}

// With a `combine` that always returns, so does `dropping_with`.
pub fn dropping_with_returns(skeleton: Skeleton<u32>, dropped: [Int]) -> Skeleton<u32> {
  claim never panics
  claim terminates

  skeleton.dropping_with(dropped, least)
}

// A program that says `must not panic` has to prove this for its own ids, which may have a check.
pub fn checked_taxonomy_returns(rows: [(Name, Name?)], aliases: [(Name, Name)]) -> Taxonomy<Name> {
  claim never panics
  claim terminates

  Taxonomy(rows, aliases)
}

// With a closure that always returns, a taxonomy's `skeleton_with` only refuses an unknown id.
pub fn taxonomy_skeleton_with_returns(
  taxonomy: Taxonomy<Int>,
  chosen: [Int],
) -> TaxonomySkeleton<Int, Int> {
  claim never panics
  claim terminates
  claim succeeds == taxonomy.has_all(chosen)

  taxonomy.skeleton_with(chosen, (top, bottom) => min(top, bottom))
}

// With a `combine` that always returns, so do a taxonomy's `summarize` and the questions after it.
pub fn taxonomy_stretch_returns(taxonomy: Taxonomy<Int>, top: Int, bottom: Int) -> u32? {
  claim never panics
  claim terminates

  taxonomy.summarize(id => u32.wrap(id), least).stretch(top, bottom)
}

pub fn summarized_taxonomy_skeleton_returns(
  taxonomy: Taxonomy<Int>,
  chosen: [Int],
) -> TaxonomySkeleton<Int, u32> {
  claim never panics
  claim terminates

  taxonomy.summarize(id => u32.wrap(id), least).skeleton(chosen)
}

pub fn taxonomy_dropping_with_returns(
  skeleton: TaxonomySkeleton<Int, u32>,
  dropped: [Int],
) -> TaxonomySkeleton<Int, u32> {
  claim never panics
  claim terminates

  skeleton.dropping_with(dropped, least)
}
