// What a combination of some permutations is, and how to find them all.
part proofs/combinations

import ./group { max_order }
import ./permutation { Permutation, Point, equal_means_same_images, is_product }

// A product of generators, of any length. Each factor is given by its position among them.
spec data Word { factors: List<Int> }

spec fn are_positions(generators: [Permutation], factors: [Int]) -> Bool {
  every factor in factors { 0 <= factor < generators.size }
}

// Where a point ends up when the factors are applied from right to left.
spec fn image_under(generators: [Permutation], factors: [Int], point: Point) -> Point {
  require are_positions(generators, factors)

  last = factors.last() else return point
  image_under(generators, factors[..factors.size - 1], generators[last].image(point))
}

spec fn spells(generators: [Permutation], factors: [Int], product: Permutation) -> Bool {
  opaque

  are_positions(generators, factors) and every point: Point {
    product.image(point) == image_under(generators, factors, point)
  }
}

// This needs no inverses, since a permutation's inverse is one of its powers.
spec fn is_combination(generators: [Permutation], product: Permutation) -> Bool {
  opaque

  any word: Word { spells(generators, word.factors, product) }
}

spec fn are_distinct_combinations(generators: [Permutation], listed: [Permutation]) -> Bool {
  listed.all_distinct(product => product)
    and every product in listed { is_combination(generators, product) }
}

// Each combination is listed once, and nothing else is.
pub spec fn are_the_combinations(generators: [Permutation], listed: [Permutation]) -> Bool {
  are_distinct_combinations(generators, listed) and every product: Permutation {
    if is_combination(generators, product) { listed.has(product) }
  }
}

// The limit is written out, so that lowering the code's would break the proof.
pub spec fn has_too_many_combinations(generators: [Permutation]) -> Bool {
  any listed: List<Permutation> {
    listed.size > 120 and are_distinct_combinations(generators, listed)
  }
}

pub type TooLarge {}

pub fn combinations(generators: [Permutation]) -> List<Permutation> {
  claim if succeeds {
    are_the_combinations(generators, result) and result.size <= 120
  }

  claim if fails { has_too_many_combinations(generators) }

  var found: List<Permutation> = [Permutation.identity()], next = 0
  proof spelled_is_combination(generators, [], found[0])
  while next < found.size {
    invariant are_distinct_combinations(generators, found)
    invariant found.size >= 1 and spells(generators, [], found[0])
    invariant every at in 0..next {
      every step in generators { has_product(found, found[at], step) }
    }

    for done, generator in generators {
      invariant next < found.size and spells(generators, [], found[0])
      invariant are_distinct_combinations(generators, found)
      invariant every at in 0..next {
        every step in generators { has_product(found, found[at], step) }
      }

      invariant every at in 0..done { has_product(found, found[next], generators[at]) }

      spec product = found[next].after(generator)
      proof extend_combination(generators, found[next], done, product)
      found.push_unique(found[next].after(generator))
      prove are_distinct_combinations(generators, found)
      proof equal_product_will_do(found, found[next], generator, product)
      if found.size > max_order { fail TooLarge {} }
    }

    next += 1
  }

  proof closed_list_is_complete(generators, found)
  found
}
