// Splits a group into the cosets of a subgroup.
import ./group { Element, Group, identity, max_order, regroup }
import ./span { is_subgroup }
import ./subset { Subset }

pub type Side = left | right

// A coset is named after its representative, which is its simplest member.
pub data Coset { representative: Element, members: Subset }

// Multiplies h by g on the given side.
pub fn shift(group: Group, side: Side, g: Element, h: Element) -> Element {
  require g < group.order, h < group.order

  match side {
    :left => group.product(g, h)
    :right => group.product(h, g)
  }
}

// The members are exactly gH or Hg, where g is the representative. This doesn't call `shift`, since
// a slip there would then change the code and its claim alike.
pub spec fn is_coset(group: Group, subgroup: Subset, side: Side, coset: Coset) -> Bool {
  opaque

  coset.representative < group.order and every x in 0..max_order {
    coset.members.has(x) == any h in 0..group.order {
      subgroup.has(h) and match side {
        :left => group.product(coset.representative, h) == x
        :right => group.product(h, coset.representative) == x
      }
    }
  }
}

pub spec fn covers(cosets: [Coset], x: Element) -> Bool {
  any coset in cosets { coset.members.has(x) }
}

pub spec fn are_disjoint(a: Coset, b: Coset) -> Bool {
  opaque

  every x in 0..max_order { not (a.members.has(x) and b.members.has(x)) }
}

// Each of the group's elements is in exactly one of the cosets.
pub spec fn is_partition(group: Group, cosets: [Coset]) -> Bool {
  (every x in 0..group.order { covers(cosets, x) }) and every later in 0..cosets.size {
    every earlier in 0..later { are_disjoint(cosets[earlier], cosets[later]) }
  }
}

// Elements are numbered from the simplest up.
spec fn is_named_after_first_member(coset: Coset) -> Bool {
  opaque

  coset.members.has(coset.representative)
    and every x in 0..coset.representative { not coset.members.has(x) }
}

pub spec fn are_the_cosets(group: Group, subgroup: Subset, side: Side, cosets: [Coset]) -> Bool {
  is_partition(group, cosets) and every coset in cosets { is_coset(group, subgroup, side, coset) }
}

// The first coset is the subgroup itself.
pub fn cosets_of(group: Group, subgroup: Subset, side: Side) -> List<Coset> {
  proved require is_subgroup(group, subgroup)
  claim are_the_cosets(group, subgroup, side, result)
  claim every coset in result { is_named_after_first_member(coset) }

  var cosets = List<Coset>()
  for element in 0..group.order {
    if cosets.any(coset => coset.members.has(element)) { continue }
    fresh = coset_of(group, subgroup, side, element)
    prove every coset in cosets { are_disjoint(coset, fresh) } by {
      outside_means_disjoint(group, subgroup, side, coset, fresh)
    }

    prove every x in 0..element { covers(cosets, x) }
    prove is_named_after_first_member(fresh)
    cosets.push(fresh)
  }

  cosets
}

// Panics unless one of the cosets has the element.
pub fn position_of_coset(cosets: [Coset], element: Element) -> Element {
  cosets.find_where(coset => coset.members.has(element)) else panic("the cosets cover the group")
}

fn coset_of(group: Group, subgroup: Subset, side: Side, representative: Element) -> Coset {
  require representative < group.order
  claim is_coset(group, subgroup, side, result) and result.representative == representative

  var members = Subset.empty()
  for element in 0..group.order {
    if subgroup.has(element) { members.add(shift(group, side, representative, element)) }
  }

  Coset { representative, members }
}

proof fn outside_means_disjoint(group: Group, subgroup: Subset, side: Side, a: Coset, b: Coset) {
  require is_subgroup(group, subgroup), not a.members.has(b.representative)
  require is_coset(group, subgroup, side, a), is_coset(group, subgroup, side, b)
  claim are_disjoint(a, b)

  prove every h in 0..group.order {
    if subgroup.has(h) { not a.members.has(shift(group, side, b.representative, h)) }
  } by {
    has_inverse(group, subgroup, h)
    stays_in_coset(
      group,
      subgroup,
      side,
      a,
      shift(group, side, b.representative, h),
      group.inverse(h),
    )
    shift_twice(group, side, b.representative, h, group.inverse(h))
  }
}

pub proof fn stays_in_coset(
  group: Group,
  subgroup: Subset,
  side: Side,
  coset: Coset,
  x: Element,
  h: Element,
) {
  require is_subgroup(group, subgroup), is_coset(group, subgroup, side, coset)
  require x < group.order, h < group.order, subgroup.has(h)
  claim if coset.members.has(x) { coset.members.has(shift(group, side, x, h)) }

  prove every k in 0..group.order {
    if subgroup.has(k) and shift(group, side, coset.representative, k) == x {
      coset.members.has(shift(group, side, x, h))
    }
  } by {
    shift_twice(group, side, coset.representative, k, h)
  }
}

proof fn shift_twice(group: Group, side: Side, g: Element, h: Element, k: Element) {
  require g < group.order, h < group.order, k < group.order
  claim shift(group, side, shift(group, side, g, h), k)
    == shift(group, side, g, shift(group, side, h, k))

  regroup(group, g, h, k)
  regroup(group, k, h, g)
}

// A subgroup is only defined to be closed under products. But multiplying by h rearranges its
// finitely many members, so it takes one of them to the identity.
proof fn has_inverse(group: Group, subgroup: Subset, h: Element) {
  require is_subgroup(group, subgroup), h < group.order, subgroup.has(h)
  claim subgroup.has(group.inverse(h))

  members = range_list(0, group.order).filter(x => subgroup.has(x))
  prove every x in 0..group.order {
    if subgroup.has(x) { members.has(x) }
  }

  prove every x in 0..group.order { times(group, times(group, x, h), group.inverse(h)) == x } by {
    regroup(group, x, h, group.inverse(h))
  }

  prove members.has(identity)
  pigeonhole(members, x => times(group, x, h), members)
  prove any x in members { times(group, x, h) == identity }
  prove times(group, identity, group.inverse(h)) == group.inverse(h)
}

// The product, extended to all numbers, since `pigeonhole` needs a function that can't panic.
spec fn times(group: Group, a: Int, b: Int) -> Int {
  opaque

  if 0 <= a < group.order and 0 <= b < group.order { group.product(a, b) } else { a }
}
