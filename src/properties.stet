// What a subgroup can be labeled as.
import ./conjugacy { is_normal, is_own_only_conjugate }
import ./group { Group }
import ./lattice { Lattice, whole_group }
import ./subset { Subset }
import ./sylow { is_sylow_order }

pub table Property | label: Str {
  normal           | "normal"
  abelian          | "abelian"
  cyclic           | "cyclic"
  maximal          | "maximal"
  sylow            | "Sylow"
}

pub fn properties_of(lattice: Lattice, position: Size) -> List<Property> {
  require position < lattice.subgroups.size
  claim result.has(:normal)
    == is_own_only_conjugate(lattice.group, lattice.subgroups[position].members)

  members = lattice.subgroups[position].members
  Property.all.filter(property => match property {
    :normal => is_normal(lattice.group, members)
    :abelian => is_abelian(lattice.group, members)
    :cyclic => element_orders(lattice.group, members).has(members.count())
    :maximal => lattice.is_maximal_in(position, whole_group)
    :sylow => is_sylow_order(members.count(), lattice.group.order)
  })
}

pub fn element_orders(group: Group, set: Subset) -> List<Int> {
  set.list().map(element => Int(group.order_of(element)))
}

fn is_abelian(group: Group, set: Subset) -> Bool {
  members = set.list()
  members.all(a => members.all(b => group.product(a, b) == group.product(b, a)))
}
