// The subgroups that a subgroup determines, such as its normalizer, and those just above it.
import ./conjugacy {
  conjugate, is_conjugate_by, is_normal, is_normalized_by, is_own_only_conjugate,
}
import ./group { Element, Group, max_order }
import ./lattice { Lattice, are_just_above }
import ./span { is_in_group, is_subgroup, span }
import ./subset { Subset, is_subset }

pub table Role   | label: Str {
  normalizer     | "Normalizer"
  centralizer    | "Centralizer"
  center         | "Center"
  commutator     | "Commutator"
  core           | "Core"
  normal_closure | "Normal closure"
}

// What each role means. It's `relative` that fills the role, for `set`.
spec fn fills(group: Group, role: Role, set: Subset, relative: Subset) -> Bool {
  opaque

  match role {
    :normalizer => is_normalizer(group, set, relative)
    :centralizer => is_centralizer(group, set, relative)
    :center => is_center(group, set, relative)
    :commutator => is_commutator(group, set, relative)
    :core => is_core(group, set, relative)
    :normal_closure => is_normal_closure(group, set, relative)
  }
}

pub spec fn are_the_relatives(lattice: Lattice, position: Size, found: [Size]) -> Bool {
  subgroups = lattice.subgroups
  position < subgroups.size and found.size == Role.all.size and every row, at in found {
    at < subgroups.size
      and fills(lattice.group, Role.all[row], subgroups[position].members, subgroups[at].members)
  }
}

// A position for each role, in order.
pub fn relatives_of(lattice: Lattice, position: Size) -> List<Size> {
  require position < lattice.subgroups.size
  claim are_the_relatives(lattice, position, result)

  Role.all.map(role => relative(lattice, position, role))
}

// The position of the subgroup that fills this role for the one at `position`.
fn relative(lattice: Lattice, position: Size, role: Role) -> Size {
  require position < lattice.subgroups.size
  claim result < lattice.subgroups.size
  claim fills(
    lattice.group,
    role,
    lattice.subgroups[position].members,
    lattice.subgroups[result].members,
  )

  set = lattice.subgroups[position].members
  match role {
    :normalizer => lattice.position_of(normalizer(lattice.group, set))
    :centralizer => lattice.position_of(centralizer(lattice.group, set))
    :center => lattice.position_of(centralizer(lattice.group, set).intersection(set))
    :commutator => lattice.position_of(commutator(lattice.group, set))
    :core => core(lattice, set)
    :normal_closure => normal_closure(lattice, set)
  }
}

spec fn is_normalizer(group: Group, set: Subset, relative: Subset) -> Bool {
  opaque

  every g in 0..max_order { relative.has(g) == is_conjugate_by(group, set, g, set) }
}

fn normalizer(group: Group, set: Subset) -> Subset {
  claim is_normalizer(group, set, result)

  var found = Subset.empty()
  for g in 0..group.order {
    if is_normalized_by(group, set, g) { found.add(g) }
  }

  found
}

spec fn commutes_with_all(group: Group, set: Subset, g: Element) -> Bool {
  opaque

  g < group.order and every h in 0..group.order {
    if set.has(h) { group.product(g, h) == group.product(h, g) }
  }
}

spec fn is_centralizer(group: Group, set: Subset, relative: Subset) -> Bool {
  opaque

  every g in 0..max_order { relative.has(g) == commutes_with_all(group, set, g) }
}

spec fn is_center(group: Group, set: Subset, relative: Subset) -> Bool {
  opaque

  every g in 0..max_order {
    relative.has(g) == (set.has(g) and commutes_with_all(group, set, g))
  }
}

fn centralizer(group: Group, set: Subset) -> Subset {
  claim is_centralizer(group, set, result)

  var found = Subset.empty()
  for g in 0..group.order {
    if centralizes(group, set, g) { found.add(g) }
  }

  found
}

fn centralizes(group: Group, set: Subset, g: Element) -> Bool {
  require g < group.order
  claim result == commutes_with_all(group, set, g)

  for h in 0..group.order {
    if set.has(h) and group.product(g, h) != group.product(h, g) { return false }
  }

  true
}

// That's a b a⁻¹ b⁻¹.
spec fn commutator_of(group: Group, a: Element, b: Element) -> Element {
  require a < group.order, b < group.order

  group.product(group.product(group.product(a, b), group.inverse(a)), group.inverse(b))
}

spec fn has_commutators(group: Group, set: Subset, outer: Subset) -> Bool {
  opaque

  every a in 0..group.order {
    every b in 0..group.order {
      if set.has(a) and set.has(b) { outer.has(commutator_of(group, a, b)) }
    }
  }
}

spec fn is_commutator(group: Group, set: Subset, relative: Subset) -> Bool {
  opaque

  is_subgroup(group, relative) and has_commutators(group, set, relative) and every other: Subset {
    if is_subgroup(group, other) and has_commutators(group, set, other) {
      is_subset(relative, other)
    }
  }
}

fn commutator(group: Group, set: Subset) -> Subset {
  claim is_commutator(group, set, result)

  span(group, commutators(group, set).list())
}

// These needn't form a subgroup.
fn commutators(group: Group, set: Subset) -> Subset {
  claim is_in_group(group, result) and has_commutators(group, set, result)
  claim every other: Subset {
    if has_commutators(group, set, other) { is_subset(result, other) }
  }

  var found = Subset.empty()
  for a in 0..group.order {
    for b in 0..group.order {
      if set.has(a) and set.has(b) {
        found.add(group.product(conjugate(group, b, a), group.inverse(b)))
      }
    }
  }

  found
}

spec fn is_normal_subgroup(group: Group, set: Subset) -> Bool {
  is_subgroup(group, set) and is_own_only_conjugate(group, set)
}

spec fn is_core(group: Group, set: Subset, relative: Subset) -> Bool {
  opaque

  is_normal_subgroup(group, relative) and is_subset(relative, set) and every other: Subset {
    if is_normal_subgroup(group, other) and is_subset(other, set) {
      other.count() <= relative.count()
    }
  }
}

fn core(lattice: Lattice, set: Subset) -> Size {
  claim result < lattice.subgroups.size
    and is_core(lattice.group, set, lattice.subgroups[result].members)

  // The largest subgroups come first.
  lattice.subgroups.find_where(
    inner => inner.members.is_within(set) and is_normal(lattice.group, inner.members)
  ) else panic("the trivial subgroup is normal")
}

spec fn is_normal_closure(group: Group, set: Subset, relative: Subset) -> Bool {
  opaque

  is_normal_subgroup(group, relative) and is_subset(set, relative) and every other: Subset {
    if is_normal_subgroup(group, other) and is_subset(set, other) {
      relative.count() <= other.count()
    }
  }
}

fn normal_closure(lattice: Lattice, set: Subset) -> Size {
  claim result < lattice.subgroups.size
    and is_normal_closure(lattice.group, set, lattice.subgroups[result].members)

  lattice.subgroups.find_last_where(
    outer => set.is_within(outer.members) and is_normal(lattice.group, outer.members)
  ) else panic("the whole group is normal")
}

// A subgroup's position, and whether the one below it is normal in it.
pub data Above { position: Size, normalizes: Bool }

// Each says yes just when all of its members are in the normalizer.
pub spec fn are_the_above(lattice: Lattice, position: Size, found: [Above]) -> Bool {
  are_just_above(lattice, position, found.map(above => above.position)) and every above in found {
    above.position < lattice.subgroups.size
      and above.normalizes == is_normal_in(
        lattice.group,
        lattice.subgroups[position].members,
        lattice.subgroups[above.position].members,
      )
  }
}

spec fn is_normal_in(group: Group, inner: Subset, outer: Subset) -> Bool {
  opaque

  every g in 0..max_order {
    if outer.has(g) { is_conjugate_by(group, inner, g, inner) }
  }
}

// The smallest subgroups above the one at `position`.
pub fn smallest_above(lattice: Lattice, position: Size) -> List<Above> {
  require position < lattice.subgroups.size
  claim are_the_above(lattice, position, result)

  normalizing = normalizer(lattice.group, lattice.subgroups[position].members)
  lattice.just_above(position).map(outer => {
    Above { position: outer, normalizes: lattice.subgroups[outer].members.is_within(normalizing) }
  })
}
