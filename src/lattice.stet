// A group's subgroups in a numbered list, and which ones lie just below and above each.
import ./group { Element, Group }
import ./search { find_subgroups }
import ./span { has_all, is_generated_by, is_subgroup }
import ./subset { Subset, is_subset, proper_subset_is_smaller }

pub data Subgroup { members: Subset, generators: List<Element> }

// Other modules refer to a subgroup by its position.
pub type Lattice { pub readonly group: Group, pub readonly subgroups: List<Subgroup> }
  // The generators produce exactly the members.
  claim every subgroup in @subgroups {
    is_generated_by(@group, subgroup.members, subgroup.generators)
  }

  // Each subgroup appears exactly once.
  claim every set: Subset {
    if is_subgroup(@group, set) {
      any subgroup in @subgroups { subgroup.members == set }
    }
  }
  claim @subgroups.all_distinct(subgroup => subgroup.members)

  // The largest come first, starting with all of the group's elements.
  claim is_largest_first(@subgroups)
  claim @subgroups.size >= 1 and @subgroups[whole_group].members == Subset.below(@group.order)

// The position of the group itself.
pub const whole_group = 0

spec fn is_largest_first(subgroups: [Subgroup]) -> Bool {
  opaque

  every later in 0..subgroups.size {
    every earlier in 0..later {
      subgroups[earlier].members.count() >= subgroups[later].members.count()
    }
  }
}

pub fn Lattice.new(take group: Group) -> Lattice {
  claim result.group == old group

  var subgroups =
    find_subgroups(group).map((members, generators) => Subgroup { members, generators })
  subgroups.sort_by(subgroup => (-subgroup.members.count(), subgroup.members.list()))
  proof largest_is_everything(group, subgroups)
  Lattice { group, subgroups }
}

// The whole group is a subgroup, so it's listed, and any other is smaller.
proof fn largest_is_everything(group: Group, subgroups: [Subgroup]) {
  require every subgroup in subgroups { is_subgroup(group, subgroup.members) }
  require every set: Subset {
    if is_subgroup(group, set) {
      any subgroup in subgroups { subgroup.members == set }
    }
  }

  require is_largest_first(subgroups)
  claim subgroups.size >= 1 and subgroups[0].members == Subset.below(group.order)

  everything = Subset.below(group.order)
  if subgroups[0].members != everything {
    proper_subset_is_smaller(subgroups[0].members, everything)
  }
}

// Of the subgroups that have all of some elements, the last is the one that those generate.
pub proof fn last_with_all_is_generated(lattice: Lattice, elements: [Element], listed: [Size]) {
  require every element in elements { element < lattice.group.order }
  require listed.is_sorted(), every at in listed { at < lattice.subgroups.size }
  require every at, subgroup in lattice.subgroups {
    listed.has(at) == has_all(subgroup.members, elements)
  }

  claim listed.last() is some(last)
    and is_generated_by(lattice.group, lattice.subgroups[last].members, elements)

  prove listed.has(whole_group)

  last = lattice.subgroups[listed[listed.size - 1]].members
  prove every other: Subset {
    if is_subgroup(lattice.group, other) and has_all(other, elements) { is_subset(last, other) }
  } by {
    // What the two have in common is listed too. If it were smaller, it would come later.
    common = last.intersection(other)
    prove is_subgroup(lattice.group, common) and has_all(common, elements)
    prove common.count() >= last.count()
  }
}

pub fn Lattice.positions(self) -> List<Size> { List.filled_by(@subgroups.size, at => Size(at)) }

// Panics unless the set is a subgroup.
pub fn Lattice.position_of(self, set: Subset) -> Size {
  claim result < @subgroups.size and @subgroups[result].members == set

  @subgroups.find_where(subgroup => subgroup.members == set) else panic("it isn't a subgroup")
}

spec fn is_proper_subset(inner: Subset, outer: Subset) -> Bool {
  opaque

  is_subset(inner, outer) and inner != outer
}

// No subgroup lies between `inner` and `outer`.
pub spec fn is_maximal(group: Group, inner: Subset, outer: Subset) -> Bool {
  opaque

  is_proper_subset(inner, outer) and not any between: Subset {
    is_subgroup(group, between)
      and is_proper_subset(inner, between)
      and is_proper_subset(between, outer)
  }
}

pub spec fn are_the_maximal(lattice: Lattice, outer: Size, listed: [Size]) -> Bool {
  subgroups = lattice.subgroups
  outer < subgroups.size
    and listed.all_distinct(inner => inner)
    and (every inner in listed { inner < subgroups.size })
    and every inner in 0..subgroups.size {
      listed.has(inner)
        == is_maximal(lattice.group, subgroups[inner].members, subgroups[outer].members)
    }
}

// The largest proper subgroups of the one at `outer`.
pub fn Lattice.maximal_in(self, outer: Size) -> List<Size> {
  require outer < @subgroups.size
  claim are_the_maximal(self, outer, result)

  @positions().filter(inner => @is_maximal_in(inner, outer, :from_largest))
}

pub spec fn are_just_above(lattice: Lattice, inner: Size, listed: [Size]) -> Bool {
  subgroups = lattice.subgroups
  inner < subgroups.size
    and listed.is_sorted()
    and listed.all_distinct(outer => outer)
    and (every outer in listed { outer < subgroups.size })
    and every outer in 0..subgroups.size {
      listed.has(outer)
        == is_maximal(lattice.group, subgroups[inner].members, subgroups[outer].members)
    }
}

// The subgroups that have the one at `inner` among their largest proper subgroups.
pub fn Lattice.just_above(self, inner: Size) -> List<Size> {
  require inner < @subgroups.size
  claim are_just_above(self, inner, result)

  @positions().filter(outer => @is_maximal_in(inner, outer, :from_smallest))
}

// Where to start looking for a subgroup between two others. The answer is the same either way, but
// not the speed. Starting from the largest soon rules out most of the thousands that can be below a
// large subgroup, and starting from the smallest does that for those above a small one.
pub type Search = from_largest | from_smallest

// It's inline, so that each caller gets only the loop that it asks for.
pub inline fn Lattice.is_maximal_in(self, inner: Size, outer: Size, search: Search) -> Bool {
  require inner < @subgroups.size, outer < @subgroups.size
  claim result == is_maximal(@group, @subgroups[inner].members, @subgroups[outer].members)

  if not @is_below(inner, outer) { return false }

  // Each search begins with the test that's likelier to fail.
  match search {
    :from_largest => for between in 0..@subgroups.size {
      if @is_below(inner, between) and @is_below(between, outer) { return false }
    }
    :from_smallest => for between in reverse 0..@subgroups.size {
      if @is_below(between, outer) and @is_below(inner, between) { return false }
    }
  }

  true
}

fn Lattice.is_below(self, inner: Size, outer: Size) -> Bool {
  require inner < @subgroups.size, outer < @subgroups.size
  claim result == is_proper_subset(@subgroups[inner].members, @subgroups[outer].members)

  inner != outer and @subgroups[inner].members.is_within(@subgroups[outer].members)
}
