// The group that a normal subgroup's cosets form.
import ./conjugacy { conjugate, is_conjugate_by, is_normal, is_own_only_conjugate }
import ./cosets {
  Coset, cosets_of, is_coset, is_partition, position_of_coset, shift, stays_in_coset,
}
import ./group { Element, Group, regroup }
import ./lattice { Lattice }
import ./span { is_subgroup }
import ./subset { Subset }

// Element n of the group is `cosets[n]`.
pub data Quotient { group: Group, cosets: List<Coset> }

// Returns none unless the subgroup is normal.
pub fn quotient(parent: Group, subgroup: Subset) -> Quotient? {
  proved require is_subgroup(parent, subgroup)
  claim (result is not none) == is_own_only_conjugate(parent, subgroup)

  // Its elements are the subgroup's cosets.
  claim if result is some(made) {
    made.group.order == made.cosets.size
      and is_partition(parent, made.cosets)
      and every coset in made.cosets { is_coset(parent, subgroup, :left, coset) }
  }

  // Whichever members a student picks from two cosets, their product is in the cosets' product.
  claim if result is some(made) {
    made.group.order == made.cosets.size and every a in 0..made.group.order {
      every b in 0..made.group.order {
        holds_products(
          parent,
          made.cosets[made.group.product(a, b)],
          made.cosets[a],
          made.cosets[b],
        )
      }
    }
  }

  if not is_normal(parent, subgroup) { return none }
  cosets = cosets_of(parent, subgroup, :left)
  var products = List<List<Element>>()
  for done, left in cosets {
    invariant products.size == done and every a in 0..done {
      products[a].size == cosets.size and every b in 0..cosets.size {
        products[a][b] < cosets.size
          and holds_products(parent, cosets[products[a][b]], cosets[a], cosets[b])
      }
    }

    products.push(cosets.map(right => coset_product(parent, subgroup, cosets, left, right)))
  }

  Quotient { group: Group(products), cosets }
}

spec fn holds_products(group: Group, product: Coset, a: Coset, b: Coset) -> Bool {
  opaque

  every x in 0..group.order {
    every y in 0..group.order {
      if a.members.has(x) and b.members.has(y) { product.members.has(group.product(x, y)) }
    }
  }
}

fn coset_product(group: Group, _subgroup: Subset, cosets: [Coset], a: Coset, b: Coset) -> Element {
  proved require is_subgroup(group, _subgroup), is_own_only_conjugate(group, _subgroup)
  proved require every coset in cosets { is_coset(group, _subgroup, :left, coset) }
  proved require is_coset(group, _subgroup, :left, a), is_coset(group, _subgroup, :left, b)
  claim result < cosets.size and holds_products(group, cosets[result], a, b)

  at = position_of_coset(cosets, group.product(a.representative, b.representative))
  proof any_representatives_will_do(group, _subgroup, cosets[at], a, b)
  at
}

proof fn any_representatives_will_do(
  group: Group,
  subgroup: Subset,
  product: Coset,
  a: Coset,
  b: Coset,
) {
  require is_subgroup(group, subgroup), is_own_only_conjugate(group, subgroup)
  require is_coset(group, subgroup, :left, a), is_coset(group, subgroup, :left, b)
  require is_coset(group, subgroup, :left, product)
  require a.representative < group.order, b.representative < group.order
  require product.members.has(group.product(a.representative, b.representative))
  claim holds_products(group, product, a, b)

  (g, k) = (a.representative, b.representative)
  prove every h in 0..group.order {
    if subgroup.has(h) {
      product.members.has(group.product(shift(group, :left, g, h), k))
    }
  } by {
    insert_member(group, subgroup, product, g, h, k)
  }

  prove every x in 0..group.order {
    if a.members.has(x) { product.members.has(group.product(x, k)) }
  }

  prove every x in 0..group.order {
    every h in 0..group.order {
      if a.members.has(x) and subgroup.has(h) {
        product.members.has(group.product(x, shift(group, :left, k, h)))
      }
    }
  } by {
    stays_in_coset(group, subgroup, :left, product, group.product(x, k), h)
    regroup(group, x, k, h)
  }
}

// g h k is in the same coset as g k, because h k is k m for some m in the normal subgroup.
proof fn insert_member(
  group: Group,
  subgroup: Subset,
  coset: Coset,
  g: Element,
  h: Element,
  k: Element,
) {
  require is_subgroup(group, subgroup), is_own_only_conjugate(group, subgroup)
  require is_coset(group, subgroup, :left, coset)
  require g < group.order, h < group.order, k < group.order
  require subgroup.has(h), coset.members.has(group.product(g, k))
  claim coset.members.has(group.product(group.product(g, h), k))

  prove is_conjugate_by(group, subgroup, k, subgroup)
  prove every m in 0..group.order {
    if subgroup.has(m) and conjugate(group, m, k) == h {
      coset.members.has(group.product(group.product(g, h), k))
    }
  } by {
    stays_in_coset(group, subgroup, :left, coset, group.product(g, k), m)
    regroup(group, g, h, k)

    // (g h) k is g (k m), and so it's (g k) m.
    regroup(group, g, k, m)
  }
}

// For each subgroup of a quotient, the position of the parent's that its cosets' members make up.
pub fn sources(parent: Lattice, cosets: [Coset], inner: Lattice) -> List<Size> {
  // Searching the parent for each of thousands of subgroups would be slow.
  positions = Map.of(parent.positions(), at => (parent.subgroups[at].members, at))
  inner.subgroups.map(subgroup => {
    var members = Subset.empty()
    for coset in subgroup.members.list() { members.add_all(cosets[coset].members) }
    positions.get(members) else panic("the members of a subgroup's cosets form a subgroup")
  })
}
