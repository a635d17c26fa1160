// Shows how a few species relate, by printing their skeleton in a small tree of life.
import ancestors { Forest }

// A taxon's age is roughly how many million years ago its living branches parted.
data Taxon { name: Text, parent: Text?, age: Int = 0 }

const taxa: List<Taxon> = [
  Taxon { name: "animals", parent: none, age: 750 },
  Taxon { name: "vertebrates", parent: "animals", age: 520 },
  Taxon { name: "amniotes", parent: "vertebrates", age: 320 },
  Taxon { name: "reptiles", parent: "amniotes", age: 280 },
  Taxon { name: "birds", parent: "reptiles", age: 100 },
  Taxon { name: "raven", parent: "birds" },
  Taxon { name: "mammals", parent: "amniotes", age: 180 },
  Taxon { name: "platypus", parent: "mammals" },
  Taxon { name: "carnivorans", parent: "mammals", age: 55 },
  Taxon { name: "cats", parent: "carnivorans", age: 12 },
  Taxon { name: "lion", parent: "cats" },
  Taxon { name: "lynx", parent: "cats" },
  Taxon { name: "dogs", parent: "carnivorans", age: 13 },
  Taxon { name: "wolf", parent: "dogs" },
  Taxon { name: "plants", parent: none, age: 500 },
  Taxon { name: "oak", parent: "plants" },
]

data UnknownTaxon { name: Text }

fn number_of(numbers: Map<Text, Int>, name: Str) -> Int {
  numbers.get(name) else fail UnknownTaxon { name }
}

fn add(upper: Int, lower: Int) -> Int { upper + lower }

fn main() {
  // The package knows a node by its number, which here is its place in the list.
  var numbers = Map<Text, Int>()
  for node, taxon in taxa { numbers[taxon.name] = node }

  forest = Forest(taxa.map(taxon => taxon.parent.map(name => number_of(numbers, name))))

  for (a, b) in [("lion", "wolf"), ("lion", "oak")] {
    match forest.common_ancestor(number_of(numbers, a), number_of(numbers, b)) {
      some(node) => Console.print("{a} and {b} are both {taxa[node].name}")
      none => Console.print("{a} and {b} are unrelated")
    }
  }

  timeline = forest.summarize(node => {
    parent = forest.parent(node) else panic("a root isn't asked for a value")
    taxa[parent].age - taxa[node].age
  }, add)

  chosen = ["lion", "wolf", "raven", "oak"].map(name => number_of(numbers, name))
  for member in timeline.skeleton(chosen).members {
    name = taxa[member.node].name
    var line = "  ".repeat(member.level) + if member.is_chosen { name } else { "({name})" }
    if member.edge is some(edge) {
      line.add(": {edge.length.with_noun("step")}, {edge.summary} million years")
    }

    Console.print(line)
  }
}
