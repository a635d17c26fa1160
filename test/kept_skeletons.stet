// Keeps a tiny skeleton from each of five large taxonomies, and checks that their memory is let go.
import ancestors { Taxonomy }
import ./support/checks { confirm }
import ./support/memory

const size = 1_000_000
const releases = 5
const spare_megabytes = 50

fn id(release: Int, taxon: Int) -> Text { "release {release} taxon {taxon}" }

fn taxonomy(release: Int) -> Taxonomy<Text> {
  Taxonomy(List<(Text, Text?)>.filled_by(size, n => (id(release, n), id(release, n / 2))))
}

fn chosen(release: Int) -> List<Text> { [id(release, 999_998), id(release, 999_999)] }

fn main() {
  lists = List.filled_by(releases, release => taxonomy(release).skeleton(chosen(release)).nodes())
  with_lists = memory.peak()
  skeletons = List.filled_by(releases, release => taxonomy(release).skeleton(chosen(release)))
  with_skeletons = memory.peak()

  for release, skeleton in skeletons {
    expected = [id(release, 499_999)] + chosen(release)
    is_right = skeleton.nodes() == expected and lists[release] == expected
    confirm(is_right, "the members of release {release}")
  }

  report = "{with_lists} MB with the lists, and {with_skeletons} MB with the skeletons"
  Console.print(report)
  confirm(with_skeletons <= with_lists + spare_megabytes, report)
}
