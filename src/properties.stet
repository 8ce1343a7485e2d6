// What a subgroup can be labeled as.
part proofs/properties

import ./conjugacy { is_normal, is_own_only_conjugate }
import ./group { Element, Group, identity, max_order, regroup }
import ./lattice { Lattice, is_maximal, whole_group }
import ./span { is_generated_by, is_subgroup, span }
import ./subset { Subset, proper_subset_is_smaller }
import ./sylow { is_highest_prime_power, is_sylow_order }

pub table Property | label: Str {
  normal           | "normal"
  abelian          | "abelian"
  cyclic           | "cyclic"
  maximal          | "maximal"
  sylow            | "Sylow"
}

// What each label means.
pub spec fn deserves(group: Group, set: Subset, property: Property) -> Bool {
  opaque

  match property {
    :normal => is_own_only_conjugate(group, set)
    :abelian => all_commute(group, set)
    :cyclic => has_one_generator(group, set)
    :maximal => is_maximal(group, set, Subset.below(group.order))
    :sylow => is_highest_prime_power(set.count(), group.order)
  }
}

spec fn all_commute(group: Group, set: Subset) -> Bool {
  opaque

  every a in 0..group.order {
    every b in 0..group.order {
      if set.has(a) and set.has(b) { group.product(a, b) == group.product(b, a) }
    }
  }
}

spec fn has_one_generator(group: Group, set: Subset) -> Bool {
  opaque

  any generator in 0..group.order { is_generated_by(group, set, [generator]) }
}

pub fn properties_of(lattice: Lattice, position: Size) -> List<Property> {
  require position < lattice.subgroups.size
  claim every property: Property {
    result.has(property) == deserves(lattice.group, lattice.subgroups[position].members, property)
  }

  members = lattice.subgroups[position].members
  Property.all.filter(property => match property {
    :normal => is_normal(lattice.group, members)
    :abelian => is_abelian(lattice.group, members)
    :cyclic => is_cyclic(lattice.group, members)
    :maximal => lattice.is_maximal_in(position, whole_group, :from_largest)
    :sylow => is_sylow_order(members.count(), lattice.group.order)
  })
}

pub fn element_orders(group: Group, set: Subset) -> List<Int> {
  set.list().map(element => Int(group.order_of(element)))
}

fn is_abelian(group: Group, set: Subset) -> Bool {
  claim result == all_commute(group, set)

  members = set.list()
  members.all(a => members.all(b => group.product(a, b) == group.product(b, a)))
}

fn is_cyclic(group: Group, set: Subset) -> Bool {
  claim result == has_one_generator(group, set)

  size = set.count()
  for element in 0..group.order {
    if not set.has(element) { continue }

    // Spanning is slow, and an element's order rules out all but the generators.
    order = group.order_of(element)
    proof order_limits_span(group, set, element, order)
    if order >= size and span(group, [element]) == set { return true }
  }

  false
}
