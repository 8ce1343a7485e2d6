// Finds all the subgroups of a group.
import ./group { Element, Group, max_order }
import ./span { is_generated_by, is_subgroup, span }
import ./subset { Subset, is_subset, proper_subset_is_smaller }

// Each subgroup, with generators for it.
pub type Found = Map<Subset, List<Element>>

// Starts from the trivial subgroup, and tries adding each element to each subgroup that it has
// found. The search is breadth first, so a subgroup gets as few generators as it can have.
pub fn find_subgroups(group: Group) -> Found {
  claim every members, generators in result { is_generated_by(group, members, generators) }
  claim every set: Subset {
    if is_subgroup(group, set) { result.has(set) }
  }

  var found: Found = Map(), next = 0
  trivial = span(group, [])
  found[trivial] = []
  while next < found.size {
    invariant every at in 0..next { is_expanded(group, found, found.entry_list()[at].key) }

    expand(group, edit found, found.key_at(next))

    next += 1
  }

  prove every set: Subset {
    if is_subgroup(group, set) { found.has(set) }
  } by {
    climb(group, found, trivial, set)
  }

  found
}

// Adds the subgroups that `base` generates together with one more element.
fn expand(group: Group, edit found: Found, base: Subset) {
  proved require found.has(base)
  proved require every members, generators in found { is_generated_by(group, members, generators) }
  claim every members, generators in found { is_generated_by(group, members, generators) }
  claim (old found).entry_list().is_prefix_of(found.entry_list())
  claim is_expanded(group, found, base)

  base_generators = found.get(base) else panic("the base hasn't been found")
  prove is_generated_by(group, base, base_generators)
  for element in 0..group.order {
    invariant every x in 0..element {
      base.has(x) or any set, _ in found { is_join(group, set, base, x) }
    }

    if base.has(element) { continue }
    var generators = base_generators
    generators.push(element)
    joined = span(group, generators)
    if not found.has(joined) { found[joined] = generators }
  }
}

// `joined` is the smallest subgroup that has both `base` and `element`.
spec fn is_join(group: Group, joined: Subset, base: Subset, element: Element) -> Bool {
  opaque

  is_subset(base, joined) and joined.has(element) and every other: Subset {
    if is_subgroup(group, other) and is_subset(base, other) and other.has(element) {
      is_subset(joined, other)
    }
  }
}

spec fn is_expanded(group: Group, found: Found, base: Subset) -> Bool {
  opaque

  every x in 0..group.order {
    base.has(x) or any set, _ in found { is_join(group, set, base, x) }
  }
}

// Any subgroup is reached from a smaller one by adding its missing elements one at a time.
proof fn climb(group: Group, found: Found, from: Subset, goal: Subset) {
  require every set, _ in found { is_expanded(group, found, set) }
  require found.has(from), is_subgroup(group, goal), is_subset(from, goal)
  decreases max_order - from.count()
  claim found.has(goal)

  if range_list(0, max_order).first_where(x => goal.has(x) and not from.has(x)) is some(missing) {
    prove is_expanded(group, found, from)
    prove every set, _ in found {
      if is_join(group, set, from, missing) { found.has(goal) }
    } by {
      proper_subset_is_smaller(from, set)
      climb(group, found, set, goal)
    }
  }
}
