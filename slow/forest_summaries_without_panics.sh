#!/bin/sh
# README says that a `Forest` is summarized under `must not panic` just as a taxonomy is. Each
# release takes a minute or so, so run this by hand, from the package's top.
. test/support/user.sh

for type in Int u8 'Int where 0 <= it <= 100'; do
  echo "$type"
  release_prints '7 7' <<END
must not panic

import local/ancestors { Forest, Skeleton, SummarizedForest }

type Width = $type

fn least(upper: Width, lower: Width) -> Width { min(upper, lower) }

fn measure(forest: Forest) -> SummarizedForest<Width> {
  claim never panics
  claim result.is_valid()

  forest.summarize(node => if node == 1 { 7 } else { 9 }, least)
}

fn narrowest(measured: SummarizedForest<Width>, top: Int, bottom: Int) -> Width? {
  proved require measured.is_valid()

  claim never panics

  measured.stretch(top, bottom)
}

fn outline(measured: SummarizedForest<Width>, chosen: [Int]) -> Skeleton<Width> {
  proved require measured.is_valid()

  claim never panics

  measured.skeleton(chosen)
}

fn without(skeleton: Skeleton<Width>, dropped: [Int]) -> Skeleton<Width> {
  claim never panics

  skeleton.dropping_with(dropped, least)
}

fn main() {
  measured = measure(Forest([none, 0, 1, 1]))
  smaller = without(outline(measured, [0, 2, 3]), [3])
  Console.print("{narrowest(measured, 0, 2) else 0} {smaller.member(2).edge?.summary else 0}")
}
END
done
