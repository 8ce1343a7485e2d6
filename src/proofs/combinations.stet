// Why the search finds every combination, and nothing else.
part of combinations

spec fn has_product(listed: [Permutation], a: Permutation, b: Permutation) -> Bool {
  any product in listed { is_product(product, a, b) }
}

// The list starts with the identity, and multiplying by a generator never leads out of it.
spec fn is_closed(generators: [Permutation], listed: [Permutation]) -> Bool {
  listed.size >= 1 and spells(generators, [], listed[0]) and every member in listed {
    every step in generators { has_product(listed, member, step) }
  }
}

proof fn equal_product_will_do(
  listed: [Permutation],
  a: Permutation,
  b: Permutation,
  product: Permutation,
) {
  require listed.has(product), is_product(product, a, b)
  claim has_product(listed, a, b)
}

proof fn spelled_is_combination(generators: [Permutation], factors: [Int], product: Permutation) {
  require spells(generators, factors, product)
  claim is_combination(generators, product)
}

proof fn extend_word(
  generators: [Permutation],
  factors: [Int],
  start: Permutation,
  last: Int,
  product: Permutation,
) {
  require spells(generators, factors, start)
  require 0 <= last < generators.size, is_product(product, start, generators[last])
  claim spells(generators, factors + [last], product)
}

proof fn extend_combination(
  generators: [Permutation],
  start: Permutation,
  last: Int,
  product: Permutation,
) {
  require is_combination(generators, start)
  require 0 <= last < generators.size, is_product(product, start, generators[last])
  claim is_combination(generators, product)

  prove every word: Word {
    if spells(generators, word.factors, start) { is_combination(generators, product) }
  } by {
    extend_word(generators, word.factors, start, last, product)
  }
}

// Without its last factor the word is listed, and the list has that times any generator.
proof fn word_is_listed(generators: [Permutation], listed: [Permutation], factors: [Int]) {
  require is_closed(generators, listed), are_positions(generators, factors)
  claim any product in listed { spells(generators, factors, product) }

  if factors.last() is some(last) {
    shorter = factors[..factors.size - 1]
    word_is_listed(generators, listed, shorter)
  }
}

proof fn closed_list_is_complete(generators: [Permutation], listed: [Permutation]) {
  require is_closed(generators, listed)
  claim every product: Permutation {
    if is_combination(generators, product) { listed.has(product) }
  }

  prove every product: Permutation {
    every word: Word {
      if spells(generators, word.factors, product) { listed.has(product) }
    }
  } by {
    word_is_listed(generators, listed, word.factors)
    prove every member in listed {
      if spells(generators, word.factors, member) { member == product }
    } by {
      // One word spells both, so they move every point alike.
      equal_means_same_images(member, product)
    }
  }
}
