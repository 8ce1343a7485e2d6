// Builds the group that some permutations generate.
import ./group { Element, Group, max_order }
import ./permutation { Permutation }

pub type TooLarge {}

// Element n of the group is `permutations[n]`.
pub data Generated { group: Group, permutations: List<Permutation> }

pub fn generate(generators: [Permutation]) -> Generated {
  var permutations = combinations(generators)

  // The simplest come first, which puts the identity at 0. It also gives each element the same
  // number whichever generators were used.
  permutations.sort_by(permutation => (permutation.moved_count(), permutation.cycles()))
  products = permutations.map(a => permutations.map(b => {
    Element(permutations.find(a.after(b)) else panic("the combinations aren't closed"))
  }))

  Generated { group: Group(products), permutations }
}

// This needs no inverses, since a permutation's inverse is one of its powers.
fn combinations(generators: [Permutation]) -> List<Permutation> {
  var found: List<Permutation> = [Permutation.identity()], next = 0
  while next < found.size {
    for generator in generators {
      found.push_unique(found[next].after(generator))
      if found.size > max_order { fail TooLarge {} }
    }

    next += 1
  }

  found
}
