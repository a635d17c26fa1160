// Shows how a few species relate, by printing their skeleton in a small tree of life.
import ancestors { Taxonomy }

// A taxon's age is roughly how many million years ago its living branches parted.
data Taxon { name: Text, parent: Text?, age: Int = 0 }

const taxa: List<Taxon> = [
  Taxon { name: "animals", parent: none, age: 750 },
  Taxon { name: "vertebrates", parent: "animals", age: 520 },
  Taxon { name: "amniotes", parent: "vertebrates", age: 320 },
  Taxon { name: "reptiles", parent: "amniotes", age: 280 },
  Taxon { name: "birds", parent: "reptiles", age: 100 },
  Taxon { name: "raven", parent: "birds" },
  Taxon { name: "mammals", parent: "amniotes", age: 180 },
  Taxon { name: "platypus", parent: "mammals" },
  Taxon { name: "carnivorans", parent: "mammals", age: 55 },
  Taxon { name: "cats", parent: "carnivorans", age: 12 },
  Taxon { name: "lion", parent: "cats" },
  Taxon { name: "lynx", parent: "cats" },
  Taxon { name: "dogs", parent: "carnivorans", age: 13 },
  Taxon { name: "wolf", parent: "dogs" },
  Taxon { name: "plants", parent: none, age: 500 },
  Taxon { name: "oak", parent: "plants" },
]

// Names that have been retired, each with the one that replaced it.
const aliases: List<(Text, Text)> = [("Felis leo", "Panthera leo"), ("Panthera leo", "lion")]

fn add(upper: Int, lower: Int) -> Int { upper + lower }

fn main() {
  taxonomy = Taxonomy(taxa.map(taxon => (taxon.name, taxon.parent)), aliases)

  for (a, b) in [("lion", "wolf"), ("lion", "oak")] {
    match taxonomy.common_ancestor(a, b) {
      some(name) => Console.print("{a} and {b} are both {name}")
      none => Console.print("{a} and {b} are unrelated")
    }
  }

  for name in ["Felis leo", "unicorn"] {
    match taxonomy.current_id(name) {
      some(current) => Console.print("{name} is now called {current}")
      none => Console.print("{name} is unknown")
    }
  }

  ages = Map.of(taxa, taxon => (taxon.name, taxon.age))
  timeline = taxonomy.summarize(name => {
    parent = taxonomy.parent(name) else panic("a root isn't asked for a value")
    ages[parent] - ages[name]
  }, add)

  for member in timeline.skeleton(["Felis leo", "wolf", "raven", "oak"]).members {
    name = member.node
    var line = "  ".repeat(member.level) + if member.is_chosen { name } else { "({name})" }
    if member.edge is some(edge) {
      line.add(": {edge.length.with_noun("step")}, {edge.summary} million years")
    }

    Console.print(line)
  }
}
