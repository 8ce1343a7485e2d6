// Builds the group that some permutations generate.
import ./combinations { are_the_combinations, combinations, has_too_many_combinations }
import ./group { Element, Group }
import ./permutation { Permutation, is_product }

// Element n of the group is `permutations[n]`.
pub data Generated { group: Group, permutations: List<Permutation> }

pub fn generate(generators: [Permutation]) -> Generated {
  claim if succeeds { are_the_combinations(generators, result.permutations) }
  claim if fails { has_too_many_combinations(generators) }

  // The table says what combining the permutations does.
  claim if succeeds {
    result.group.order == result.permutations.size and every a in 0..result.group.order {
      every b in 0..result.group.order {
        is_product(
          result.permutations[result.group.product(a, b)],
          result.permutations[a],
          result.permutations[b],
        )
      }
    }
  }

  var permutations = combinations(generators)

  // The simplest come first, which puts the identity at 0. It also gives each element the same
  // number whichever generators were used.
  permutations.sort_by(permutation => (permutation.moved_count(), permutation.cycles()))
  products = table_of(permutations)
  Generated { group: Group(products), permutations }
}

fn table_of(elements: [Permutation]) -> List<List<Element>> {
  claim result.size == elements.size and has_true_rows(result, elements)

  var rows = List<List<Element>>()
  for done, a in elements {
    invariant rows.size == done and has_true_rows(rows, elements)

    rows.push(elements.map(b => find_product(elements, a, b)))
  }

  rows
}

spec fn has_true_rows(rows: [List<Element>], elements: [Permutation]) -> Bool {
  rows.size <= elements.size and every a in 0..rows.size {
    rows[a].size == elements.size and every b in 0..elements.size {
      rows[a][b] < elements.size and is_product(elements[rows[a][b]], elements[a], elements[b])
    }
  }
}

fn find_product(elements: [Permutation], a: Permutation, b: Permutation) -> Element {
  claim result < elements.size and is_product(elements[result], a, b)

  elements.find(a.after(b)) else panic("the combinations aren't closed")
}
