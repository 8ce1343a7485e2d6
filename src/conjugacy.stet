// The copies of a subgroup that relabeling gives, and whether it's normal.
import ./group { Element, Group, max_order, regroup }
import ./lattice { Lattice }
import ./subset { Subset }

// Relabeling the points of x by g gives g x g⁻¹.
pub fn conjugate(group: Group, x: Element, g: Element) -> Element {
  require x < group.order, g < group.order
  claim result < group.order and group.product(result, g) == group.product(g, x)

  proof regroup(group, group.product(g, x), group.inverse(g), g)
  group.product(group.product(g, x), group.inverse(g))
}

// `image` is what relabeling by g makes of `set`.
pub spec fn is_conjugate_by(group: Group, set: Subset, g: Element, image: Subset) -> Bool {
  opaque

  g < group.order and every y in 0..max_order {
    image.has(y) == any x in 0..group.order { set.has(x) and conjugate(group, x, g) == y }
  }
}

// The set has no conjugate but itself.
pub spec fn is_own_only_conjugate(group: Group, set: Subset) -> Bool {
  every g in 0..group.order { is_conjugate_by(group, set, g, set) }
}

fn conjugate_set(group: Group, set: Subset, g: Element) -> Subset {
  require g < group.order
  claim is_conjugate_by(group, set, g, result)

  var image = Subset.empty()
  for element in 0..group.order {
    if set.has(element) { image.add(conjugate(group, element, g)) }
  }

  image
}

pub fn is_normal(group: Group, set: Subset) -> Bool {
  claim result == is_own_only_conjugate(group, set)

  for g in 0..group.order {
    if not is_normalized_by(group, set, g) { return false }
  }

  true
}

// Relabeling by g gives the same set.
pub fn is_normalized_by(group: Group, set: Subset, g: Element) -> Bool {
  require g < group.order
  claim result == is_conjugate_by(group, set, g, set)

  image = conjugate_set(group, set, g)
  image == set
}

// A subgroup's position, and the simplest element that relabels the original into it.
pub data Conjugate { position: Size, relabeling: Element }

// Each is what its relabeling gives, every relabeling gives one of them, and none is repeated.
pub spec fn are_the_conjugates(lattice: Lattice, position: Size, found: [Conjugate]) -> Bool {
  (every listed in found {
    leads_to(lattice, position, listed.relabeling, listed.position)
  })
    and (every g in 0..lattice.group.order {
      any listed in found { leads_to(lattice, position, g, listed.position) }
    })
    and found.all_distinct(listed => listed.position)
}

// The conjugates of the subgroup at `position`, starting with itself.
pub fn conjugates(lattice: Lattice, position: Size) -> List<Conjugate> {
  require position < lattice.subgroups.size
  claim are_the_conjugates(lattice, position, result)

  var found = List<Conjugate>()
  for relabeling in 0..lattice.group.order {
    image = conjugate_set(lattice.group, lattice.subgroups[position].members, relabeling)
    at = lattice.position_of(image)
    prove leads_to(lattice, position, relabeling, at)
    if not found.any(listed => listed.position == at) {
      found.push(Conjugate { position: at, relabeling })
    }
  }

  found
}

// Relabeling by g turns the subgroup at `from` into the one at `to`.
spec fn leads_to(lattice: Lattice, from: Size, g: Element, to: Size) -> Bool {
  opaque

  from < lattice.subgroups.size
    and to < lattice.subgroups.size
    and is_conjugate_by(
      lattice.group,
      lattice.subgroups[from].members,
      g,
      lattice.subgroups[to].members,
    )
}
