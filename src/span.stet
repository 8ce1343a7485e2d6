// What a subgroup is, and the one that some elements generate.
import ./group { Element, Group, identity, max_order, regroup }
import ./subset { Subset, is_subset }

pub spec fn is_in_group(group: Group, set: Subset) -> Bool {
  every a in 0..max_order {
    if set.has(a) { a < group.order }
  }
}

pub spec fn is_subgroup(group: Group, set: Subset) -> Bool {
  opaque

  is_in_group(group, set) and set.has(identity) and every a in 0..group.order {
    every b in 0..group.order {
      if set.has(a) and set.has(b) { set.has(group.product(a, b)) }
    }
  }
}

pub spec fn has_all(set: Subset, elements: [Element]) -> Bool {
  every element in elements { set.has(element) }
}

// The set is the smallest subgroup that has all of the generators.
pub spec fn is_generated_by(group: Group, set: Subset, generators: [Element]) -> Bool {
  opaque

  is_subgroup(group, set) and has_all(set, generators) and every other: Subset {
    if is_subgroup(group, other) and has_all(other, generators) { is_subset(set, other) }
  }
}

pub fn span(group: Group, generators: [Element]) -> Subset {
  proved require every generator in generators { generator < group.order }
  claim is_generated_by(group, result, generators)

  var members = Subset.empty(), found: List<Element> = [identity], next = 0
  members.add(identity)
  while next < found.size {
    invariant every x in found { x < group.order and is_combination(group, generators, x) }

    current = found[next]
    for done, generator in generators {
      invariant every x in 0..max_order {
        if members.has(x) { found.has(x) }
      }

      invariant every at in 0..next {
        every step in generators { members.has(group.product(found[at], step)) }
      }

      invariant every at in 0..done { members.has(group.product(current, generators[at])) }

      product = group.product(current, generator)
      if not members.has(product) {
        proof extend_combination(group, generators, current, generator)
        members.add(product)
        found.push(product)
      }
    }

    next += 1
  }

  proof stable_combinations_are_span(group, generators, members)
  members
}

// Multiplying by a generator never leads out of the set.
spec fn is_stable(group: Group, generators: [Element], set: Subset) -> Bool {
  opaque

  every generator in generators { absorbs(group, set, generator) }
}

spec fn absorbs(group: Group, set: Subset, factor: Element) -> Bool {
  factor < group.order and every x in 0..group.order {
    if set.has(x) { set.has(group.product(x, factor)) }
  }
}

// A product of generators can't lead out of a set that no generator leads out of. That's all that
// the proof needs to know about such a product, so it doesn't track how each was formed.
spec fn is_combination(group: Group, generators: [Element], element: Element) -> Bool {
  opaque

  every set: Subset {
    if is_stable(group, generators, set) { absorbs(group, set, element) }
  }
}

proof fn extend_combination(
  group: Group,
  generators: [Element],
  element: Element,
  generator: Element,
) {
  require element < group.order, generator < group.order
  require is_combination(group, generators, element), generators.has(generator)
  claim is_combination(group, generators, group.product(element, generator))

  prove every set: Subset {
    if is_stable(group, generators, set) { absorbs(group, set, group.product(element, generator)) }
  } by {
    absorbs_product(group, set, element, generator)
  }
}

proof fn absorbs_product(group: Group, set: Subset, a: Element, b: Element) {
  require absorbs(group, set, a), absorbs(group, set, b)
  claim absorbs(group, set, group.product(a, b))

  prove every x in 0..group.order {
    if set.has(x) { set.has(group.product(x, group.product(a, b))) }
  } by {
    // x (a b) is (x a) b, and neither of those steps leaves the set.
    regroup(group, x, a, b)
  }
}

proof fn stable_combinations_are_span(group: Group, generators: [Element], set: Subset) {
  require set.has(identity), is_stable(group, generators, set), is_in_group(group, set)
  require every x in 0..max_order {
    if set.has(x) { is_combination(group, generators, x) }
  }

  claim is_generated_by(group, set, generators)

  // The set is stable, so it absorbs its own members, which makes it closed.
  prove every x in 0..max_order {
    if set.has(x) { absorbs(group, set, x) }
  }

  // Any subgroup with the generators is stable too, so it has the identity times each member.
  prove every other: Subset {
    if is_subgroup(group, other) and has_all(other, generators) {
      is_stable(group, generators, other)
    }
  }
}
